// The three weights. These also let someone with only a keyboard move the balance.
import ../rules/balance { Percent, Quality, whole }
import ../state/library
import ../state/viewing

pub view Sliders() {
  <div class="sliders">
    for quality in 0..3 { <Slider quality={quality}/> }
    <footer>
      <span class="muted">"The weights always add up to 100%."</span>
      <div class="row">
        <label>
          <input
            type="checkbox"
            checked={viewing.is_in_fives}
            on.change={viewing.weigh_in_fives(checked)}
          />
          "In fives"
        </label>
        <button class="link" on.click={viewing.move_to(balance.even)}>"Weigh them evenly"</button>
      </div>
    </footer>
  </div>
}

view Slider(quality: Quality) {
  live weight = viewing.weights.weight(quality)
  live rounded: Percent = @weight.to_float().round().to_int_clamped(0, whole)

  <span class="quality">{library.current.quality(quality)}</span>
  <input
    type="range"
    min="0"
    max={whole}
    aria-label="Weight of {library.current.quality(quality)}"
    aria-valuetext="{@weight.exact()}%"
    value={@rounded}
    on.input={viewing.slide(quality, value)}
  />
  <span class="weight">"{@weight.exact()}%"</span>
}
