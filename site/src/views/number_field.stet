import ../sheet/quantity { Quantity }

// A phone's decimal keyboard may have no minus sign.
pub fn keyboard_for(kind: Quantity?) -> Literal {
  if kind is some(number) and number.low >= 0 { "decimal" } else { "text" }
}

pub view NumberField(kind: Quantity, text: Str, is_optional: Bool = false, on.change: Text) {
  is_wrong = kind.parse(text) is none and not (is_optional and text.is_blank())

  <div class="number-field">
    <label>
      {kind.label}
      <span class="input">
        <input
          aria-label={kind.label}
          aria-invalid={is_wrong}
          inputmode={keyboard_for(kind)}
          autocomplete="off"
          value={text}
          on.input={on.change(value)}
        />
        <span class="unit">{kind.unit}</span>
      </span>
    </label>
    if is_wrong and not text.is_blank() { <p class="problem">{kind.rule()}</p> }
  </div>
}
