// Keys for a touch screen. The device's own keyboard would cover the court and correct the words.
import icons { Icon }
import ../state/typing
import ./pointer { KeyButton }

const rows = ["qwertyuiop", "asdfghjkl", "zxcvbnm"]

pub view Keyboard() {
  <div class="keyboard" role="group" aria-label="Keyboard">
    for index, row in rows key index {
      <div>
        for letter in row.bytes {
          <KeyButton class="key" on.press={typing.type_letter("{Char(letter)}")}>
            "{Char(letter)}"
          </KeyButton>
        }
        if index == rows.size - 1 {
          <KeyButton class="key erase" aria-label="Erase" on.press={typing.erase_letter()}>
            <Icon name={icons.delete}/>
          </KeyButton>
        }
      </div>
    }
  </div>
}
