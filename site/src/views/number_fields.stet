// The field for every number that's typed. It takes an entry as it's typed, or turns it down and
// says why. It's a text field, since a browser's number field silently drops the marks that it
// doesn't know.
import browser
import widgets/toasts
import ../commands
import ../rules/quantities { Quantity }

// `locale` would give the page's mark, and not the browser's.
fn decimal_mark() -> Text {
  parts = NumberFormat(navigator.language).format_to_parts(0.5) catch _ { return "." }
  parts.first_where(part => part.type == "decimal")?.value else "."
}

// `number` is in the quantity's unit.
pub view NumberField(label: Str, quantity: Quantity, number: Int, on.enter: Int) {
  // What's been typed, until it's handed in.
  var entry: Text? = none
  live saved_text = quantity.unit.show(number)
  live text = @entry else @saved_text

  task follow_number {
    restart on number

    @entry = none
  }

  fn finish() {
    typed = @entry.take() else return
    rule = "{label} has to be {quantity.range}."
    match quantity.unit.read(typed, decimal_mark()) {
      some(read) if quantity.allows(read) => on.enter(read)
      some(_) => toasts.show(rule)
      none => toasts.show("{rule} {quantity.unit.advice}")
    }
  }

  fn step(is_up: Bool) {
    read = quantity.unit.read(@text, decimal_mark()) else return
    if quantity.allows(read) { @entry = quantity.unit.show(quantity.stepped(read, is_up)) }
  }

  fn press_key(event: KeyEvent) {
    match event.key {
      "Enter" => finish()
      "ArrowUp" | "ArrowDown" => {
        event.prevent_default()
        step(event.key == "ArrowUp")
        finish()
      }
      else => if @text != @saved_text and commands.press_in_entry(event) { @entry = none }
    }
  }

  // An arrow repeats while it's held, and letting go makes that one change.
  action hold_arrow(is_up: Bool) {
    restart if running

    step(is_up)
    await race(
      () => await Window.wait_for(["pointerup", "pointercancel"]),
      () => {
        await sleep(300ms)
        loop {
          step(is_up)
          await sleep(50ms)
        }
      },
    )

    finish()
  }

  <label class="number-field" class.with-arrows={quantity.has_arrows}>
    <input
      role="spinbutton"
      inputmode={if quantity.unit == :laps { "numeric" } else { "decimal" }}
      autocomplete="off"
      spellcheck="false"
      aria-label={label}
      aria-valuenow={@saved_text}
      aria-valuemin="0"
      aria-valuemax={quantity.unit.show(quantity.limit)}
      value={@text}
      on.input={@entry = value}
      on.change={finish()}
      // Once the page has written in a field, the browser may not count an entry as a change.
      on.blur={finish()}
      on.keydown={press_key(event)}
    />
    if quantity.has_arrows {
      for is_up in [true, false] {
        <span
          class={if is_up { "up" } else { "down" }}
          aria-hidden="true"
          // Losing the focus would hand in the first step by itself.
          on.mousedown={event.prevent_default()}
          on.pointerdown={
            // The row that the field is in may be one that can be dragged.
            event.stop_propagation()
            if event.button == 0 { hold_arrow(is_up) }
          }
        ></span>
      }
    }
  </label>
}
