// The state of the interface, and what the technician can do to it.
import io
import unicode
import ./folder { Folder }
import ./lab { Lab }
import ./names
import ./queue { Direction, Queue }
import ./readings
import ./reports { Report }
import ./rule_form { Rule }
import ./rules { Dilution }
import ./runs { Run }
import ./samples { Level, Sample }
import ./sequence

pub type App {
  folder: Folder,
  // This only changes in `commit`, so it's always what has been saved.
  pub readonly lab: Lab,
  pub screen: Screen = :next_run,
  pub rule_cursor: Size = 0,
  // The selected cup of the next run.
  pub cursor: Size = 0,
  // The run that's shown on the Runs screen, and its selected row.
  pub readonly run_at: Size = 0,
  pub run_cursor: Size = 0,
  pub lists_only_reruns: Bool = false,
  // The queue as it was before each change, the latest last.
  past_queues: List<Frozen<Queue>> = [],
  pub dialog: Dialog? = none,
  pub notice: Notice? = none,
}
  claim every method { @lab == old @lab or is_last_saved(@folder.root, @lab) }
  claim every method { lab.keeps_history(old @lab.runs, @lab.runs) }
  // Undo can't go back to a queue from before samples moved to or from a run.
  claim every method except [commit] { @lab.runs == old @lab.runs or @past_queues.is_empty() }

spec fn is_last_saved(root: Path, shown: Lab) -> Bool {
  last Folder.save(to, _, saved) returned _ and to.root == root and saved == shown
}

pub table Screen | key: Char | title: Str {
  next_run       | '1'       | "Next run"
  runs           | '2'       | "Runs"
  rules          | '3'       | "Rules"
}

pub type Dialog =
  | new_batch(BatchForm)
  | set_rule(Rule, typed: Text)
  | set_dilution(DilutionForm)
  | start_run
  | withdraw_run
  | choose_file(names: List<Text>, cursor: Size)
  | record_readings(preview: Run)

pub data BatchForm {
  is_rush: Bool,
  customer: Text = "",
  names: Text = "",
  level: Level = :ordinary,
}

// This is for the selected sample, which can't change while the form is open.
pub data DilutionForm { sample: Sample, is_for_batch: Bool, typed: Text = "" }

// What came of the last action.
pub type Notice = done(Text) | refused(Text)

// A change to the selected sample, or to its batch.
pub type Edit =
  | move_sample(Direction)
  | move_batch(Direction)
  | toggle_rush
  | set_level(Level)
  | dilute_sample(Dilution)
  | dilute_batch(Dilution)
  | remove_sample
  | remove_batch

const no_sample_selected = "Select a sample. Checks and blanks are placed for you."
const folder_changed = "The folder has changed. Quit and open it again to make changes."

pub fn App.new(take opened: Folder, take lab: Lab) -> App {
  App { folder: opened, run_at: max(lab.runs.size - 1, 0), lab }
}

pub fn App.go_to(edit self, screen: Screen) { (@screen, @notice) = (screen, none) }
pub fn App.open(edit self, take dialog: Dialog) { (@dialog, @notice) = (dialog, none) }
pub fn App.close_dialog(edit self) { (@dialog, @notice) = (none, none) }

pub fn App.add_batch(edit self, form: BatchForm) {
  customer = unicode.trim(form.customer)
  if customer.is_empty() { return @refuse("Name the customer.") }
  sample_names = names.parse(form.names) catch problem { return @refuse(problem.message()) }

  var changed = copy @lab
  changed.add_batch(customer, sample_names, form.level, form.is_rush)
  if not @commit_with_undo(changed) { return }
  @dialog = none
  @notice = :done("Added {sample_names.size.with_noun("sample", "samples")} for {customer}.")
  @select(@lab.last_batch, sample_names[0])
}

pub fn App.edit_selected(edit self, change: Edit) {
  (at, sample) = @selected_sample() else return @refuse(no_sample_selected)

  var changed = copy @lab
  apply(change, edit changed.queue, at) catch blocked {
    return @refuse(match blocked {
      :at_end => "It can't go any further."
      :rush_goes_first => "Rush jobs go first. Press ! to change whether this is one."
    })
  }

  if changed.queue != @lab.queue and not @commit_with_undo(changed) { return }
  @dialog = none
  @notice = match change {
    :remove_sample => :done("Removed {sample.name}. Press u to undo.")
    :remove_batch => :done("Removed batch #{sample.batch}. Press u to undo.")
    :move_sample(_) | :move_batch(_) | :toggle_rush | :set_level(_) => none
    :dilute_sample(_) | :dilute_batch(_) => none
  }

  @select(sample.batch, sample.name)
}

pub fn App.ask_for_dilution(edit self, is_for_batch: Bool) {
  (_, sample) = @selected_sample() else return @refuse(no_sample_selected)
  @open(:set_dilution(DilutionForm { sample, is_for_batch }))
}

pub fn App.set_dilution(edit self, form: DilutionForm) {
  dilution = rule_form.parse_dilution(form.typed) catch invalid { return @refuse(invalid.message) }
  @edit_selected(if form.is_for_batch { :dilute_batch(dilution) } else { :dilute_sample(dilution) })
}

pub fn App.undo(edit self) {
  var changed = copy @lab
  changed.queue = @past_queues.last() else return @refuse("There's nothing to undo.")
  if not @commit(changed) { return }
  _ = @past_queues.pop()
  @notice = :done("Undone.")
}

pub fn App.set_rule(edit self, rule: Rule, typed: Str) {
  var changed = copy @lab
  rule_form.set(edit changed.rules, rule, typed) catch invalid { return @refuse(invalid.message) }
  if @commit(changed) { @close_dialog() }
}

pub fn App.shown_run(self) -> Frozen<Run>? { @lab.runs.get(@run_at) }

pub fn App.show_run(edit self, at: Size) {
  (@run_at, @run_cursor, @lists_only_reruns) = (at, 0, false)
  @go_to(:runs)
}

pub fn App.ask_to_start(edit self) {
  if @lab.queue.samples.is_empty() { return @refuse("There are no samples to run.") }
  if @lab.rules.low_top() is some(problem) { return @refuse(problem.message(@lab.rules)) }
  @open(:start_run)
}

pub fn App.start_run(edit self, now: Moment) {
  claim (@lab == old @lab and Folder.save failed _)
    or (@lab.queue.samples.is_empty()
      and @lab.runs.size == (old @lab).runs.size + 1
      and @lab.runs[..@lab.runs.size - 1] == old @lab.runs
      and @lab.runs.last() is some(run)
      and run.rules == (old @lab).rules
      and run.cups == (old @lab).next_run())

  var changed = copy @lab
  changed.start_run(now)
  if not @commit_run(changed) { return }
  @cursor = 0
  @show_run(@lab.runs.size - 1)
  @write_reports("Started. The tray map is runs/{Report.tray_map.file_name(@lab.runs[@run_at])}.")
}

pub fn App.ask_to_withdraw(edit self) {
  if not @is_run_waiting() { return @refuse("This run isn't waiting for readings.") }
  @open(:withdraw_run)
}

pub fn App.withdraw_run(edit self) {
  claim (@lab == old @lab and Folder.save failed _)
    or (@lab.runs[@run_at].status is :withdrawn
      and lab.keeps_others(old @lab.runs, @lab.runs, old @run_at)
      and is_permutation(
        @lab.queue.samples,
        sequence.samples_in(@lab.runs[@run_at].cups) + old @lab.queue.samples,
      ))

  var changed = copy @lab
  changed.withdraw_run(@run_at)
  if not @commit_run(changed) { return }
  @go_to(:next_run)
  @write_reports("Withdrew run {@run_at + 1}. Its samples are back in the queue.")
}

pub fn App.ask_for_readings(edit self) {
  if not @is_run_waiting() { return @refuse("This run isn't waiting for readings.") }
  if not @check_folder() { return }
  files = @folder.readings_files() catch e { return @refuse("{e}") }
  if files.is_empty() {
    return @refuse("Put the instrument's file in the lab's readings/ folder.")
  }

  @open(:choose_file(files, 0))
}

pub fn App.preview_readings(edit self, file_name: Str) {
  claim @dialog == old @dialog
    or (@dialog is some(:record_readings(preview))
      and preview.number == @run_at + 1
      and last readings.parse(_, run) returned loaded
      and run == @lab.runs[@run_at].value
      and preview.status == :measured(loaded))

  if not @check_folder() { return }
  file = @folder.read_readings(file_name) catch e { return @refuse("{e}") }
  var preview: Run = copy @lab.runs[@run_at].value
  preview.record(readings.parse(file, preview) catch problem { return @refuse(problem.message()) })
  @open(:record_readings(preview))
}

// The readings go to the run that they were matched to, whichever one is shown.
pub fn App.record_readings(edit self, preview: Run) {
  require preview.number > 0
  claim (@lab == old @lab and Folder.save failed _)
    or (@lab.runs[preview.number - 1].status == preview.status
      and lab.keeps_others(old @lab.runs, @lab.runs, preview.number - 1)
      and is_permutation(
        @lab.queue.samples,
        @lab.runs[preview.number - 1].reruns() + old @lab.queue.samples,
      ))

  :measured(loaded) = preview.status else panic("a preview has readings")
  at = preview.number - 1
  var changed = copy @lab
  changed.record_readings(at, loaded)
  if not @commit_run(changed) { return }
  @show_run(at)
  count = @lab.runs[at].reruns().size
  @write_reports("Recorded, with {count.with_noun("sample", "samples")} back in the queue.")
}

pub fn App.toggle_rerun_list(edit self) {
  if not (@shown_run() is some(run) and run.status is :measured(_)) {
    return @refuse("This run has no readings, so it has no rerun list.")
  }

  (@lists_only_reruns, @run_cursor) = (not @lists_only_reruns, 0)
}

// Catches up after a crash or a full disk.
pub fn App.restore_reports(edit self) {
  @folder.update_reports(@lab.runs) catch e { @refuse("A run's files couldn't be written: {e}") }
}

// Writes the files of the run that has just changed, and shows the message if that worked.
fn App.write_reports(edit self, take message: Text) {
  @notice = :done(message)
  @folder.update_reports([@lab.runs[@run_at]]) catch e {
    @refuse("The run is saved, but not its files. They're tried again at the next start. {e}")
  }
}

// Returns false, and says why, if readings/ may not be this lab's any more.
fn App.check_folder(edit self) -> Bool {
  @folder.check() catch e {
    @refuse(if e is io.Error(problem) { "{problem}" } else { folder_changed })
    return false
  }

  true
}

fn App.is_run_waiting(self) -> Bool { @shown_run() is some(run) and run.status is :waiting }

fn apply(change: Edit, edit waiting: Queue, at: Size) {
  sample = waiting.samples[at]
  match change {
    :move_sample(direction) => waiting.move_sample(at, direction)
    :move_batch(direction) => waiting.move_group(at, direction)
    :toggle_rush => waiting.set_rush(sample.batch, not sample.is_rush)
    :set_level(level) => waiting.set_level(at, level)
    :dilute_sample(dilution) => waiting.dilute_sample(at, dilution)
    :dilute_batch(dilution) => waiting.dilute_batch(sample.batch, dilution)
    :remove_sample => waiting.remove_sample(at)
    :remove_batch => waiting.remove_batch(sample.batch)
  }
}

// Returns the sample under the cursor and its place in the queue. A duplicate stands for its
// sample.
fn App.selected_sample(self) -> (Size, Sample)? {
  cups = @lab.next_run()
  sample = try cups.get(@cursor)?.soil()
  (cups[..@cursor + 1].count(cup => cup is :sample(_)) - 1, sample)
}

// Puts the cursor on this sample, if it's in the next run.
fn App.select(edit self, batch: Int, name: Str) {
  found = @lab.next_run().find_where(cup => {
    cup is :sample(sample) and sample.batch == batch and sample.name == name
  })

  if found is some(at) { @cursor = at }
}

// Saves the changed lab, and only then shows it. Returns false if it couldn't be saved.
fn App.commit(edit self, take changed: Lab) -> Bool {
  proved require lab.keeps_history(@lab.runs, changed.runs)
  claim if result {
    @lab == old changed and is_last_saved(@folder.root, @lab)
  } else {
    identical(@lab, old @lab) and Folder.save failed _
  }

  @folder.save(@lab, changed) catch e {
    @refuse(match e {
      folder.Changed(_) => folder_changed
      folder.NotSaved(failure) => not_saved_message(failure.cause, failure.is_undone)
    })

    return false
  }

  @lab = changed
  true
}

fn not_saved_message(cause: io.Error, is_undone: Bool) -> Text {
  if is_undone {
    return "That change wasn't made, because it couldn't be saved: {cause}"
  }

  "The disk is failing. That change is dropped, but may be back at the next start: {cause}"
}

fn App.commit_with_undo(edit self, take changed: Lab) -> Bool {
  proved require changed.runs == @lab.runs

  before = Frozen.of(@lab.queue)
  if not @commit(changed) { return false }
  @past_queues.push(before)
  true
}

// Samples have moved between the queue and a run, so going back to an earlier queue would now lose
// them or repeat them.
fn App.commit_run(edit self, take changed: Lab) -> Bool {
  proved require lab.keeps_history(@lab.runs, changed.runs)

  if not @commit(changed) { return false }
  @past_queues.clear()
  @close_dialog()
  true
}

fn App.refuse(edit self, take reason: Text) { @notice = :refused(reason) }
