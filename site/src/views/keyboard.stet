// Keys for a touch screen. The device's own keyboard would cover the court and correct the words.
import icons { Icon }
import ../state/double_click
import ../state/session

const rows = ["qwertyuiop", "asdfghjkl", "zxcvbnm"]

pub view Keyboard() {
  <div class="keyboard" role="group" aria-label="Keyboard">
    for index, row in rows key index {
      <div>
        for letter in row.bytes {
          <Key on.press={session.type_letter("{Char(letter)}")}>"{Char(letter)}"</Key>
        }
        if index == rows.size - 1 {
          <Key class="erase" aria-label="Erase" on.press={session.erase_letter()}>
            <Icon name={icons.delete}/>
          </Key>
        }
      </div>
    }
  </div>
}

// A key counts as it goes down, since a touch that slides, or overlaps another, makes no click. A
// click counts only if no pointer made it, as when it comes from the space bar. A pointer leaves
// the focus alone, or Enter would press the key again.
view Key(on.press, children: view(), ...button) {
  <button
    on.pointerdown={if event.button == 0 and not double_click.is_ignored(event) { on.press() }}
    on.mousedown={event.prevent_default()}
    on.click={if event.click_count == 0 { on.press() }}
    ...
  >
    children()
  </button>
}
