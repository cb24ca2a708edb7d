// Keys for a touch screen. The device's own keyboard would cover the court and correct the words.
import icons { Icon }
import ../state/session

const rows = ["qwertyuiop", "asdfghjkl", "zxcvbnm"]

pub view Keyboard() {
  <div class="keyboard" role="group" aria-label="Keyboard">
    for index, row in rows key index {
      <div>
        for letter in row.bytes {
          <button on.click={session.type_letter("{Char(letter)}")}>"{Char(letter)}"</button>
        }
        if index == rows.size - 1 {
          <button class="erase" aria-label="Erase" on.click={session.erase_letter()}>
            <Icon name={icons.delete}/>
          </button>
        }
      </div>
    }
  </div>
}
