// The state of the interface, and what the technician can do to it.
import unicode
import ./lab { Lab }
import ./names
import ./samples { Level }

pub data App {
  lab: Lab = Lab.new(),
  // The selected cup of the next run.
  cursor: Size = 0,
  dialog: Dialog? = none,
  notice: Notice? = none,
}

pub type Dialog = new_batch(BatchForm)

pub data BatchForm {
  is_rush: Bool,
  customer: Text = "",
  names: Text = "",
  level: Level = :ordinary,
}

// What came of the last action.
pub type Notice = done(Text) | refused(Text)

pub fn App.open(edit self, take dialog: Dialog) { (@dialog, @notice) = (dialog, none) }
pub fn App.close_dialog(edit self) { (@dialog, @notice) = (none, none) }

pub fn App.add_batch(edit self, form: BatchForm) {
  customer = unicode.trim(form.customer)
  if customer.is_empty() { return @refuse("Name the customer.") }
  sample_names = names.parse(form.names) catch problem { return @refuse(problem.message()) }

  @lab.add_batch(customer, sample_names, form.level, form.is_rush)
  @dialog = none
  @notice = :done("Added {sample_names.size.with_noun("sample", "samples")} for {customer}.")
  @select(@lab.last_batch, sample_names[0])
}

// Puts the cursor on this sample, if it's in the next run.
fn App.select(edit self, batch: Int, name: Str) {
  found = @lab.next_run().find_where(cup => {
    cup is :sample(sample) and sample.batch == batch and sample.name == name
  })

  if found is some(at) { @cursor = at }
}

fn App.refuse(edit self, take reason: Text) { @notice = :refused(reason) }
