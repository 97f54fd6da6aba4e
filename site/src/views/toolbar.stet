import icons { Icon }
import ../store

pub view Toolbar() {
  <div class="row">
    <button
      class="ghost icon"
      aria-label="Undo last change"
      data-tip="Undo"
      disabled={not store.can_undo}
      on.click={store.undo()}
    >
      <Icon name={icons.undo_2}/>
    </button>
    <button
      class="ghost icon"
      aria-label="Redo"
      data-tip="Redo"
      disabled={not store.can_redo}
      on.click={store.redo()}
    >
      <Icon name={icons.redo_2}/>
    </button>
    <button on.click={store.start_blank()}>
      <Icon name={icons.receipt_text}/>"Start a blank receipt"
    </button>
  </div>
}
