// Saving the whole lab to a file, and putting another lab in its place.
import browser
import icons { Icon }
import json
import uploads
import widgets/dialog
import widgets/menus
import widgets/toasts
import ../rules/example
import ../rules/lab { Lab }
import ../rules/lab_file
import ../state
import ../state/clock
import ../state/unreadable

pub view LabMenu() {
  <uploads.FileButton
    class="ghost icon"
    aria-label="Open a file"
    data-tip="Open a file"
    accept=".json"
    multiple={false}
    on.files={for file in value { open_file(file) }}
  >
    <Icon name={icons.folder_open}/>
  </uploads.FileButton>
  <menus.Menu class="ghost icon" aria-label="More">
    view label() { <Icon name={icons.ellipsis}/> }
    <menus.MenuItem on.click={save_file()}>"Save to a file"</menus.MenuItem>
    <menus.MenuItem on.click={offer(example.blank(clock.today), "an empty one")}>
      "Start an empty lab"
    </menus.MenuItem>
    <menus.MenuItem on.click={offer(example.example(clock.today), "the example")}>
      "Load the example"
    </menus.MenuItem>
  </menus.Menu>
}

// The lab in the browser is held to less than a file is, so its file may not open.
fn save_file() {
  text = json.encode(state.lab)
  Files.download(File([text], "computing-budget.json"))
  _ = lab_file.read(text) catch flaw { toasts.show(flaw.warning(), kind: :error) }
}

action open_file(file: File) {
  queue if running

  text = await Files.read_text(file)
  opened = lab_file.read(text else "") catch flaw {
    toasts.show(flaw.message(), kind: :error)
    return
  }

  offer(opened, "the one in the file")
}

action offer(other: Lab, description: Text) {
  skip if running

  is_wanted = await dialog.confirm(
    "Replace this lab with {description}?",
    detail: "Undo can bring it back until you reload, or change anything in another tab. To keep it for good, save it to a file first.",
    accept: "Replace",
    is_destructive: true,
  )
  if is_wanted { state.replace_lab(other) }
}

action discard(text: Text) {
  skip if running

  is_wanted = await dialog.confirm(
    "Discard the text that can't be read?",
    detail: "Undo can't bring it back. To keep it, save it to a file first.",
    accept: "Discard",
    is_destructive: true,
  )
  if is_wanted { unreadable.discard(text) }
}

pub view LabNotice() {
  for text in unreadable.texts {
    <div class="alert danger unreadable" role="alert">
      <p>
        "A lab that was saved in this browser can't be read, so the example took its place. "
        "Its text, of {text.char_count().with_noun("character", "characters")}, is kept until you discard it."
      </p>
      <button class="small" on.click={Files.download(File([text], "unreadable-lab.txt"))}>
        "Save the text to a file"
      </button>
      <button class="small" on.click={discard(text)}>"Discard the text"</button>
    </div>
  }
  if state.lab.is_example {
    <div class="lab-notice">
      <p>
        <b>"This is an example"</b>
        ", from an imagined group in Helsinki. Pin a dearer method, or enter a job that overran, and see what gives way."
      </p>
      <button class="small" on.click={offer(example.blank(clock.today), "an empty one")}>
        "Start your own"
      </button>
      <button
        class="ghost icon small"
        aria-label="Hide this note"
        on.click={state.change(lab => lab.is_example = false)}
      >
        <Icon name={icons.x}/>
      </button>
    </div>
  } else if next_step(state.lab) is some(step) {
    <p class="lab-notice">{step}</p>
  }
}

// What a new lab lacks before anything can be planned.
fn next_step(lab: Lab) -> Text? {
  if lab.methods.is_empty() {
    return "To begin, edit your allowance above, and add your methods under Methods."
  }

  if lab.timings.is_empty() {
    return "Next, add or paste some past jobs under Timings, with at least one for each method."
  }

  if lab.comparisons.is_empty() {
    return "Now add the reactions that you want to compare, under Plan."
  }

  none
}
