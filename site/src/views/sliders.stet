// The three weights. These also let someone with only a keyboard move the balance.
import ../rules/balance { Percent, Quality, whole }
import ../rules/fives
import ../state/library
import ../state/viewing
import ./range_field { RangeField }

pub view Sliders() {
  <div class="sliders">
    for quality in 0..3 { <Slider quality={quality}/> }
    <footer>
      <span class="muted">"The weights always add up to 100%."</span>
      <div class="row">
        <label>
          <input
            type="checkbox"
            checked={viewing.is_in_fives}
            on.change={viewing.weigh_in_fives(checked)}
          />
          "In fives"
        </label>
        <button class="link" on.click={viewing.move_to(balance.even)}>"Weigh them evenly"</button>
      </div>
    </footer>
  </div>
}

view Slider(quality: Quality) {
  live weight = viewing.weights.weight(quality)
  live step = if viewing.is_in_fives { fives.step } else { 1 }
  live rounded: Percent =
    @step * (@weight.to_float() / F64(@step)).round().to_int_clamped(0, whole / @step)

  // A weight between two stops has its thumb on one of them. A browser reports no key that leaves
  // the thumb at an end, and an arrow key would skip the five that it's on.
  fn stop_at_thumb(event: KeyEvent) {
    (end, is_on_the_way) = match event.key {
      "ArrowLeft" | "ArrowDown" => (0, F64(@rounded) < @weight.to_float())
      "ArrowRight" | "ArrowUp" => (whole, F64(@rounded) > @weight.to_float())
      "Home" | "PageDown" => (0, false)
      "End" | "PageUp" => (whole, false)
      else => return
    }

    if @rounded == end or (viewing.is_in_fives and is_on_the_way) {
      event.prevent_default()
      viewing.slide(quality, @rounded)
    }
  }

  <span class="quality" dir="auto">{library.current.quality(quality).plain}</span>
  <RangeField
    max={whole}
    step={@step}
    aria-label="Weight of {library.current.quality(quality).plain}"
    aria-valuetext="{@weight.exact()}%"
    stop={@rounded}
    on.pick={viewing.slide(quality, value)}
    on.keydown={stop_at_thumb(event)}
  />
  <span class="weight">"{@weight.exact()}%"</span>
}
