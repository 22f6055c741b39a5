// The three weights. These also let someone with only a keyboard move the balance.
import ../rules/balance { Quality }
import ../rules/slider
import ../state/library
import ../state/viewing
import ./range_field { RangeField }

pub view Sliders() {
  <div class="sliders">
    for quality in 0..3 { <Slider quality={quality}/> }
    <footer>
      <span class="muted">"The weights always add up to 100%."</span>
      <div class="row">
        <label>
          <input
            type="checkbox"
            checked={viewing.is_in_fives}
            on.change={viewing.weigh_in_fives(checked)}
          />
          "In fives"
        </label>
        <button class="link" on.click={viewing.move_to(balance.even)}>"Weigh them evenly"</button>
      </div>
    </footer>
  </div>
}

view Slider(quality: Quality) {
  live weight = viewing.weights.weight(quality)

  <span class="quality" dir="auto">{library.current.quality(quality).plain}</span>
  <RangeField
    thumb={slider.thumb_for(@weight, viewing.stops)}
    aria-label="Weight of {library.current.quality(quality).plain}"
    aria-valuetext="{@weight.exact()}%"
    on.pick={viewing.slide(quality, value)}
  />
  <span class="weight">"{@weight.exact()}%"</span>
}
