// The postmark and the confetti that greet a finished round.
import ./scenery { Van }

const confetti_count = 36

// A name of more bytes than this is squeezed to fit inside the postmark's ring.
const longest_loose_name = 16
const name_width = 78

pub view Celebration(town_name: Str, is_at_par: Bool) {
  <div class="celebration" aria-hidden="true">
    // Multiplying by primes scatters the scraps without any need for chance.
    for n in 0..confetti_count {
      <i
        class="scrap color-{n % 4}"
        style.left="{n * 37 % 100}%"
        style.animation-delay="{n * 131 % 700}ms"
        style.animation-duration="{1500 + n * 271 % 1100}ms"
      ></i>
    }
    <svg class="postmark" class.gold={is_at_par} viewBox="-60 -60 120 120">
      <circle class="seal" r="55"/>
      <circle class="ring" r="50"/>
      <text class="large" y="-15">"DELIVERED"</text>
      <g transform="translate(-25 -31) scale(0.5)"><Van/></g>
      <text
        y="25"
        textLength={if town_name.size > longest_loose_name { name_width }}
        lengthAdjust="spacingAndGlyphs"
      >
        {town_name}
      </text>
      if is_at_par { <text y="39">"★ at par ★"</text> }
    </svg>
  </div>
}
