import widgets/dialog { AlertDialog }

// A stray click outside doesn't close an AlertDialog, so it can't lose a half-filled form.
pub view FormDialog(
  title: Str,
  problem: Str?,
  can_delete: Bool,
  children: view(),
  on.save,
  on.delete,
  on.close,
) {
  fn delete() {
    on.delete()
    on.close()
  }

  <AlertDialog class="form-dialog" aria-label={title} on.close={on.close()}>
    <form on.submit={on.save()}>
      <h2>{title}</h2>
      children()
      if problem is some(message) { <p class="alert danger" role="alert">{message}</p> }
      <footer>
        if can_delete {
          <button type="button" class="ghost danger delete" on.click={delete()}>"Delete"</button>
        }
        <button type="button" on.click={on.close()}>"Cancel"</button>
        <button class="primary">"Save"</button>
      </footer>
    </form>
  </AlertDialog>
}
