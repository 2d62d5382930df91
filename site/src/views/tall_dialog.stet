// A dialog whose buttons come last. The browser scrolls to the one that takes the focus, so in a
// short window it would open with its top out of sight.
import widgets/dialog

pub view TallDialog(on.close, children: view(), ...dialog) {
  task show_top {
    await next_draw()
    Window.scroll("tall-dialog", 0, 0)
  }

  <dialog.Dialog id="tall-dialog" on.close={on.close()} ...>children()</dialog.Dialog>
}
