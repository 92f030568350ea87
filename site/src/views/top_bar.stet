import icons { Icon }
import ../design
import ./file_menu { FileMenu }

pub view TopBar() {
  <header class="top-bar">
    <img src="/moon.svg" alt="" width="40" height="40"/>
    <div class="titles">
      <h1>"Lunar lander mass budget"</h1>
      <input
        aria-label="Lander name"
        value={design.current.name}
        on.change={design.change(it => it.name = value)}
      />
    </div>
    <button
      class="ghost icon"
      aria-label="Undo"
      disabled={not design.can_undo}
      on.click={design.step_back()}
    >
      <Icon name={icons.undo_2}/>
    </button>
    <button
      class="ghost icon"
      aria-label="Redo"
      disabled={not design.can_redo}
      on.click={design.step_forward()}
    >
      <Icon name={icons.redo_2}/>
    </button>
    <FileMenu/>
  </header>
}
