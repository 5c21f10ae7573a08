import widgets/dialog { Dialog }
import ../../share/item { Remark }
import ./layout { FormButtons }

// Asks for a few words, and closes once `on.send` has saved them.
pub view RemarkDialog(
  title: Str,
  detail: Str = "",
  label: Str,
  button: Str,
  on.send: Remark,
  on.close,
) {
  fn send(remark: Remark) {
    await on.send(remark)
    await on.close()
  }

  <Dialog aria-label={title} on.close={on.close()}>
    <h2>{title}</h2>
    if not detail.is_empty() { <p class="muted">{detail}</p> }
    <form on.submit={await send(form)}>
      <div><label>{label} <textarea name="remark" required autofocus></textarea></label></div>
      <FormButtons label={button} on.cancel={on.close()}/>
    </form>
  </Dialog>
}
