# runorder

A full-screen terminal program that lays out a soil lab's runs. See SPEC.md.
