// Keeping a household in a file, to move it to another device or send it to someone.
import browser
import json
import widgets/toasts
import ./rules/household { Household }
import ./store

const not_a_receipt = "That isn't a receipt from this page, so nothing has changed."

pub fn download() {
  Files.download(File([json.encode(store.home)], "carbon-receipt.json"))
}

pub action open_file(file: File) {
  queue if running

  text = await Files.read_text(file) else return refuse(not_a_receipt)
  home = json.decode<Household>(text) catch error { return refuse(explained(error)) }
  confirmation = store.Confirmation {
    title: "Replace this receipt?",
    detail: "Your lines, coupons, people and factors will give way to those in {Files.name(file)}.",
    accept: "Replace it",
  }

  await store.ask_to_replace(home, confirmation, "Opened {Files.name(file)}.")
}

fn refuse(message: Str) { toasts.show(message, kind: :error) }

// Only its words tell an error about a choice, or about decimal places, from the others.
fn explained(error: json.Error) -> Text {
  reason = "{error.reason}"
  if reason.ends_with("both clipped") { return "In that file, {reason}. Nothing has changed." }
  is_about_places = reason.ends_with("after the point") or reason == "must be a whole number"
  if is_about_places {
    "In that file, {error.path} {reason}. Nothing has changed."
  } else {
    not_a_receipt
  }
}
