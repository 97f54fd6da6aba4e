// Keeping a household in a file, to move it to another device or send it to someone.
import browser
import json
import widgets/toasts
import ./rules/household { Household }
import ./store

pub fn download() {
  Files.download(File([json.encode(store.home)], "carbon-receipt.json"))
}

pub action open_file(file: File) {
  queue if running

  if await Files.read_text(file) is some(text) and json.try_decode<Household>(text) is some(home) {
    question = store.Question {
      title: "Replace this receipt?",
      detail: "Your lines, coupons, people and factors will give way to those in {Files.name(file)}.",
      accept: "Replace it",
    }

    await store.ask_to_replace(home, question, "Opened {Files.name(file)}.")
  } else {
    toasts.show("That isn't a receipt from this page, so nothing has changed.", kind: :error)
  }
}
