import icons { Icon }
import ../worksheet
import ./file_menu { FileMenu }

pub view TopBar() {
  <header class="top-bar">
    <h1><Icon name={icons.waves}/>"Pump Station Duty Table"</h1>
    <p class="paper-only">{worksheet.typed.name}</p>
    <input
      class="screen-only"
      aria-label="Station name"
      placeholder="Station name"
      autocomplete="off"
      value={worksheet.typed.name}
      on.input={worksheet.change(it => it.name = copy value)}
    />
    <div class="tools">
      <button
        class="ghost icon"
        aria-label="Undo"
        data-tip="Undo"
        disabled={not worksheet.can_undo}
        on.click={worksheet.undo_edit()}
      >
        <Icon name={icons.undo_2}/>
      </button>
      <button
        class="ghost icon"
        aria-label="Redo"
        data-tip="Redo"
        disabled={not worksheet.can_redo}
        on.click={worksheet.redo_edit()}
      >
        <Icon name={icons.redo_2}/>
      </button>
      <FileMenu/>
    </div>
  </header>
}
