// A small drawing of a vase of flowers. It's only decoration, so screen readers skip it.
import ../../share/flowers { Flower }

type Shape = cup | rosette | daisy | star

table shape_of(flower: Flower) -> Shape {
  :tulip or :freesia                       => :cup
  :gerbera or :sunflower or :chrysanthemum => :daisy
  :lily or :other                          => :star
  _                                        => :rosette
}

pub view Bouquet(flower: Flower, is_spent: Bool = false) {
  <svg class="bouquet {flower.name}" class.spent={is_spent} viewBox="0 0 80 96" aria-hidden="true">
    if is_spent {
      <path
        class="stem"
        d="M39 90C39 52 33 24 16 42M41 90C41 56 50 28 64 47M40 90C40 44 38 10 52 24"
      />
      <Bloom flower={flower} x={14} y={46} turn={-150}/>
      <Bloom flower={flower} x={66} y={51} turn={155}/>
      <Bloom flower={flower} x={54} y={27} turn={135}/>
    } else {
      <path class="stem" d="M42 90C40 60 32 46 20 30M38 90C40 60 48 46 60 30M40 90V16"/>
      <path
        class="leaf"
        d="M36 56C28 56 20 52 17 45C26 44 33 48 36 56M44 56C52 56 60 52 63 45C54 44 47 48 44 56"
      />
      <Bloom flower={flower} x={19} y={28} turn={-28}/>
      <Bloom flower={flower} x={61} y={28} turn={28}/>
      <Bloom flower={flower} x={40} y={14} turn={0}/>
    }
    <path class="water" d="M28.5 74H51.5C53 80 53 88 49 93H31C27 88 27 80 28.5 74"/>
    <path class="glass" d="M31 58H49C45 66 58 80 49 93H31C22 80 35 66 31 58Z"/>
  </svg>
}

view Bloom(flower: Flower, x: Int, y: Int, turn: Int) {
  <g class="bloom" transform="translate({x} {y}) rotate({turn})">
    match shape_of(flower) {
      :cup => <path d="M-8 -9L-4 -4L0 -11L4 -4L8 -9C10 2 7 8 0 8C-7 8 -10 2 -8 -9Z"/>
      :rosette => {
        for i in 0..5 { <circle cy="-5" r="6" transform="rotate({i * 72})"/> }
        <circle r="5.5"/>
        <path d="M-2 1A2.4 2.4 0 1 1 1 2"/>
      }
      :daisy => {
        for i in 0..12 {
          <ellipse cy="-7" rx="2.2" ry="5" transform="rotate({i * 30})"/>
        }
        <circle class="heart" r="3.6"/>
      }
      :star => {
        for i in 0..6 {
          <path d="M0 0Q-6 -6 0 -13Q6 -6 0 0" transform="rotate({i * 60})"/>
        }
        <circle class="heart" r="2"/>
      }
    }
  </g>
}
