import icons { Icon }
import widgets/dialog
import widgets/shortcuts
import widgets/tabs
import widgets/toasts
import widgets/tooltips
import ./absences_screen { AbsencesScreen }
import ./date_change_form
import ./cover_screen { CoverScreen }
import ./desk
import ./keys
import ./notices { Notices }
import ./plan_menu { PlanMenu }
import ./queue_screen { QueueScreen }
import ./replies_screen { RepliesScreen }
import ./request_form
import ./requests_screen { RequestsScreen }
import ./screens { Screen }
import ./team_screen { TeamScreen }

view Page() {
  var listener = shortcuts.Listener()

  <div
    on.keydown={
      if @listener.press(event, keys.commands) is some(command) { keys.run(command, event.repeat) }
    }
  >
    <header class="bar">
      <strong class="brand"><Icon name={icons.tree_palm}/>"Time Off"</strong>
      <tabs.Tabs
        id="screens"
        class="screens"
        aria-label="Screens"
        items={Screen.all}
        selected={screens.showing}
        on.select={screens.show(value)}
      >
        view label(screen) { {screen.title} }
      </tabs.Tabs>
      <Tools/>
    </header>
    <main class="stack">
      <Notices/>
      <tabs.Panel id="screens">
        match screens.showing {
          :queue => <QueueScreen/>
          :requests => <RequestsScreen/>
          :team => <TeamScreen/>
          :cover => <CoverScreen/>
          :replies => <RepliesScreen/>
          :absences => <AbsencesScreen/>
        }
      </tabs.Panel>
    </main>
    <request_form.RequestDialog/>
    <date_change_form.ChangeDialog/>
    <dialog.ConfirmDialog/>
    <toasts.ToastList/>
    <tooltips.Tooltips/>
  </div>
}

view Tools() {
  <div class="row tools">
    <button
      class="ghost icon"
      aria-label="Undo the last change"
      data-tip="Undo"
      disabled={not desk.can_undo}
      on.click={desk.undo()}
    >
      <Icon name={icons.undo_2}/>
    </button>
    <button
      class="ghost icon"
      aria-label="Redo"
      data-tip="Redo"
      disabled={not desk.can_redo}
      on.click={desk.redo()}
    >
      <Icon name={icons.redo_2}/>
    </button>
    <PlanMenu/>
  </div>
}
