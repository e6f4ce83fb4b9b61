// The ways to go to a particular sheet of the size that's open.
import ../commands { run }
import ../rules/shelf { last_number }

// A phone's number pad may have no Enter key, so there's a button too.
pub view NumberField() {
  var entered = ""

  <form
    class="number-field"
    on.submit={
      run(:enter_number(@entered))
      @entered = ""
    }
  >
    <input
      aria-label="Sheet number, 1 to {last_number}"
      placeholder="Sheet no."
      inputmode="numeric"
      enterkeyhint="go"
      autocomplete="off"
      value={edit @entered}
    />
    <button class="ghost small">"Open"</button>
  </form>
}
