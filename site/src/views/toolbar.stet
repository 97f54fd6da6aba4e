import icons { Icon }
import uploads { FileButton }
import ../backup
import ../samples/families { blank_household }
import ../store

pub view Toolbar() {
  <div class="row toolbar">
    <Tool label="Undo last change" disabled={not store.can_undo} on.click={store.undo()}>
      <Icon name={icons.undo_2}/>
    </Tool>
    <Tool label="Redo" disabled={not store.can_redo} on.click={store.redo()}>
      <Icon name={icons.redo_2}/>
    </Tool>
    <Tool label="Print the receipt" on.click={Window.print()}><Icon name={icons.printer}/></Tool>
    <Tool label="Save to a file" on.click={backup.download()}><Icon name={icons.download}/></Tool>
    <FileButton
      class="ghost icon"
      aria-label="Open a file"
      data-tip="Open a file"
      accept=".json"
      multiple={false}
      on.files={for file in value { backup.open_file(file) }}
    >
      <Icon name={icons.folder_open}/>
    </FileButton>
    <button class="start-over" on.click={start_blank()}>"Start a blank receipt"</button>
  </div>
}

view Tool(label: Literal, children: view(), ...button) {
  <button class="ghost icon" aria-label={label} data-tip={label} ...>children()</button>
}

action start_blank() {
  skip if running

  confirmation = store.Confirmation {
    title: "Clear this receipt?",
    detail: "Your lines, coupons and people will go, and the factors will be the samples again.",
    accept: "Clear it",
  }

  await store.ask_to_replace(blank_household(), confirmation, "Started a blank receipt.")
}
