// The two ways to open another field.
import icons { Icon }
import widgets/menus
import ./invent { Scene }
import ./load_dialog { LoadDialog }
import ./session

pub view InventMenu() {
  <menus.Menu class="ghost">
    view label() { <Icon name={icons.sparkles}/>"Invent a field" }
    for scene in Scene.all {
      <menus.MenuItem on.click={session.open(invent.invent(scene, Random.below(1 << 32)))}>
        {scene.title}
      </menus.MenuItem>
    }
  </menus.Menu>
}

pub view LoadButton() {
  var is_open = false

  <button class="ghost" on.click={@is_open = true}>
    <Icon name={icons.folder_open}/>"Load files"
  </button>
  if @is_open { <LoadDialog on.close={@is_open = false}/> }
}
