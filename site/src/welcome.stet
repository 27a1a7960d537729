// What a visitor sees before they've signed in.
import ../../share/flowers { Flower }
import ./bouquet { Bouquet }
import ./sign_in { SignInForm }

const on_the_shelf: List<Flower> = [:rose, :sunflower, :lisianthus, :tulip]

pub view Welcome() {
  <main class="welcome">
    <div class="pitch">
      <div class="shelf">
        for flower in on_the_shelf key flower { <Bouquet flower={flower}/> }
        <Bouquet flower={:gerbera} is_spent/>
      </div>
      <h1>"Days in the Vase"</h1>
      <p>
        "Each day, the auction's panel judges every test vase without knowing who grew it. Growers get a lifespan that they can promise: one that four in five of their vases reached."
      </p>
    </div>
    <SignInForm/>
  </main>
}
