// The menu for starting over, and for backups.
import browser
import icons { Icon }
import json
import uploads
import widgets/dialog
import widgets/menus { Menu, MenuItem }
import widgets/shortcuts
import ./desk
import ./example
import ./keys
import ./plan { Plan }
import ./review
import ./screens

fn may_replace() -> Bool {
  detail = "Your team, requests and decisions will be replaced. Download a backup first if you want to keep them."
  is_untouched = desk.is_example and desk.plan == example.practice(desk.today())
  is_untouched
    or await dialog.confirm(
      "Replace this plan?",
      detail: detail,
      accept: "Replace",
      is_destructive: true,
    )
}

// Every plan numbers its requests from the start, so the open card means nothing in the next one.
fn switch_to(done: Str, next: Plan, is_example: Bool = false) {
  desk.replace_plan(done, next, is_example: is_example)
  review.go_to_front()
}

pub action start_empty() {
  skip if running

  if not await may_replace() { return }
  switch_to("Started an empty plan.", Plan.empty())
  screens.show(:queue)
}

action load_example() {
  skip if running

  if not await may_replace() { return }
  switch_to("Loaded the example.", example.practice(desk.today()), is_example: true)
  screens.show(:queue)
}

pub view PlanMenu() {
  var is_opening = false
  var shows_keys = false

  <Menu class="ghost icon" aria-label="More">
    view label() { <Icon name={icons.ellipsis}/> }
    <MenuItem on.click={Files.download(File([json.encode(desk.plan)], "time-off.json"))}>
      "Download a backup"
    </MenuItem>
    <MenuItem on.click={@is_opening = true}>"Open a backup"</MenuItem>
    <MenuItem on.click={start_empty()}>"Start an empty plan"</MenuItem>
    <MenuItem on.click={load_example()}>"Load the example"</MenuItem>
    <MenuItem on.click={@shows_keys = true}>"Keyboard shortcuts"</MenuItem>
  </Menu>
  if @is_opening { <OpenBackup on.close={@is_opening = false}/> }
  if @shows_keys {
    <dialog.Dialog aria-label="Shortcuts" on.close={@shows_keys = false}>
      <h2>"Shortcuts on this screen"</h2>
      <shortcuts.Sheet commands={keys.commands}/>
      <footer><button on.click={@shows_keys = false}>"Close"</button></footer>
    </dialog.Dialog>
  }
}

fn read_backup(text: Str) -> Plan? {
  backup = try json.try_decode<Plan>(text)
  if backup.is_usable() { backup } else { none }
}

view OpenBackup(on.close) {
  var has_failed = false

  action open(file: File) {
    skip if running

    text = await Files.read_text(file)
    backup = read_backup(text else "")
    @has_failed = backup is none
    switch_to("Opened the backup.", backup else return)
    await on.close()
  }

  <dialog.Dialog aria-label="Backup" on.close={on.close()}>
    <h2>"Open a backup"</h2>
    <uploads.DropZone class="empty" on.files={for file in value { open(file) }}>
      <p>"Drop a backup here. It replaces the plan that you have now."</p>
      <uploads.FileButton
        accept=".json"
        multiple={false}
        on.files={for file in value { open(file) }}
      >
        "Choose a file"
      </uploads.FileButton>
    </uploads.DropZone>
    if @has_failed {
      <p class="alert danger" role="alert">"That file isn't a backup from this page."</p>
    }
    <footer><button on.click={on.close()}>"Cancel"</button></footer>
  </dialog.Dialog>
}
