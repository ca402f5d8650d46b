// The field for every number that's typed. It takes an entry as it's typed, or turns it down and
// says why. It's a text field, since a browser's number field silently drops the marks that it
// doesn't know.
import browser
import widgets/toasts
import ../commands
import ../rules/quantities { Quantity }

// `number` is in the quantity's unit.
pub view NumberField(label: Str, quantity: Quantity, number: Int, on.enter: Int) {
  live entry = number_entry(label, quantity, number, on.enter: on.enter(value))

  fn press_key(event: KeyEvent) {
    match event.key {
      "Enter" => @entry.hand_in()
      "ArrowUp" | "ArrowDown" => {
        event.prevent_default()
        @entry.step(event.key == "ArrowUp")
        @entry.hand_in()
      }
      else => if @entry.is_unfinished and commands.press_in_entry(event) { @entry.discard() }
    }
  }

  <label class="number-field" class.with-arrows={quantity.has_arrows}>
    <input
      role="spinbutton"
      inputmode={if quantity.unit == :laps { "numeric" } else { "decimal" }}
      autocomplete="off"
      spellcheck="false"
      aria-label={label}
      aria-valuenow={@entry.saved_text}
      aria-valuemin="0"
      aria-valuemax={quantity.unit.show(quantity.limit)}
      value={@entry.text}
      on.input={@entry.write(value)}
      on.change={@entry.hand_in()}
      // Once the page has written in a field, the browser may not count an entry as a change.
      on.blur={@entry.hand_in()}
      on.keydown={press_key(event)}
    />
    if quantity.has_arrows { <Arrows entry={@entry}/> }
  </label>
}

// The text in a field. That's the saved number, or else what's been typed or stepped to, until it's
// handed in.
helper number_entry(label: Str, quantity: Quantity, number: Int, on.enter: Int) {
  var typed: Text? = none
  pub live saved_text = quantity.unit.show(number)
  pub live text = @typed else @saved_text
  pub live is_unfinished = @text != @saved_text

  task follow_number {
    restart on number

    @typed = none
  }

  pub fn write(text: Str) { @typed = text }

  pub fn discard() { @typed = none }

  pub fn step(is_up: Bool) {
    read = quantity.unit.read(@text, decimal_mark()) else return
    if quantity.allows(read) { @typed = quantity.unit.show(quantity.stepped(read, is_up)) }
  }

  pub fn hand_in() {
    entry = @typed.take() else return
    rule = "{label} has to be {quantity.range}."
    match quantity.unit.read(entry, decimal_mark()) {
      some(read) if quantity.allows(read) => on.enter(read)
      some(_) => toasts.show(rule)
      none => toasts.show("{rule} {quantity.unit.advice}")
    }
  }
}

// `locale` would give the page's mark, and not the browser's.
fn decimal_mark() -> Text {
  parts = NumberFormat(navigator.language).format_to_parts(0.5) catch _ { return "." }
  parts.first_where(part => part.type == "decimal")?.value else "."
}

// An arrow repeats while it's held, and letting go makes that one change.
view Arrows(entry: number_entry) {
  action hold(is_up: Bool) {
    restart if running

    entry.step(is_up)
    await race(
      () => await Window.wait_for(["pointerup", "pointercancel"]),
      () => {
        await sleep(300ms)
        loop {
          entry.step(is_up)
          await sleep(50ms)
        }
      },
    )

    entry.hand_in()
  }

  for is_up in [true, false] {
    <span
      class={if is_up { "up" } else { "down" }}
      aria-hidden="true"
      // Losing the focus would hand in the first step by itself.
      on.mousedown={event.prevent_default()}
      on.pointerdown={
        // The row that the field is in may be one that can be dragged.
        event.stop_propagation()
        if event.button == 0 { hold(is_up) }
      }
    ></span>
  }
}
