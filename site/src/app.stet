import icons { Icon }
import widgets/shortcuts
import widgets/toasts
import widgets/tooltips
import ./desk
import ./keys
import ./queue_screen { QueueScreen }

view Page() {
  var listener = shortcuts.Listener()

  <div
    on.keydown={
      if @listener.press(event, keys.commands) is some(command) { keys.run(command, event.repeat) }
    }
  >
    <header class="bar">
      <strong class="brand"><Icon name={icons.tree_palm}/>"Time Off"</strong>
      <Tools/>
    </header>
    <main><QueueScreen/></main>
    <toasts.ToastList/>
    <tooltips.Tooltips/>
  </div>
}

view Tools() {
  <div class="row tools">
    <button
      class="ghost icon"
      aria-label="Undo the last change"
      data-tip="Undo"
      disabled={not desk.can_undo}
      on.click={desk.undo()}
    >
      <Icon name={icons.undo_2}/>
    </button>
    <button
      class="ghost icon"
      aria-label="Redo"
      data-tip="Redo"
      disabled={not desk.can_redo}
      on.click={desk.redo()}
    >
      <Icon name={icons.redo_2}/>
    </button>
  </div>
}
