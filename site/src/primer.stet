// A few words on the instrument, for someone who has never met one.

pub view Primer() {
  <footer class="primer">
    <section>
      <h2>"The wheel"</h2>
      <p>
        "A rosined wheel is a bow that never runs out. Circle in either direction, about once in two "
        "seconds. You needn’t trace the ring: the dial finds the middle of your circle and follows it."
      </p>
    </section>
    <section>
      <h2>"The dog"</h2>
      <p>
        "One string rests on a loose bridge, the "
        <i lang="fr">"chien"</i>
        ", which barks when you flick the "
        "crank onward. A turn counts if one buzz begins in each numbered sector, and none begins anywhere else."
      </p>
    </section>
    <section>
      <h2>"The keys"</h2>
      <p>
        "Your other hand plays the melody, on the screen or on the keys from A to K. The highest "
        "key that’s down is the one you hear, and only while the wheel turns. Follow the green key to learn a tune."
      </p>
    </section>
  </footer>
}
