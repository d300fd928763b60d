// The two ways to open another field.
import icons { Icon }
import widgets/dialog
import widgets/menus
import ./describing
import ./invent { Scene }
import ./load_dialog { LoadDialog }
import ./session

action open_invented(scene: Scene) {
  skip if running

  session.catch_up()
  if describing.loss_of(session.work) is some(warning) {
    is_agreed = await dialog.confirm(
      "Leave this field?",
      detail: warning,
      accept: "Leave it",
      is_destructive: true,
    )
    if not is_agreed { return }
  }

  session.open(invent.invent(scene, Random.below(1 << 32)))
}

pub view InventMenu() {
  <menus.Menu class="ghost">
    view label() { <Icon name={icons.sparkles}/>"Invent a field" }
    for scene in Scene.all {
      <menus.MenuItem on.click={open_invented(scene)}>{scene.title}</menus.MenuItem>
    }
  </menus.Menu>
}

pub view LoadButton() {
  var is_open = false

  fn open_dialog() {
    session.catch_up()
    @is_open = true
  }

  <button class="ghost" on.click={open_dialog()}>
    <Icon name={icons.folder_open}/>"Load files"
  </button>
  if @is_open { <LoadDialog on.close={@is_open = false}/> }
}
