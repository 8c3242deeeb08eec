// The trade's words, for a seller who's meeting them for the first time.

pub view Glossary() {
  <section aria-label="What the words mean">
    <Term name="Billable weight">
      "A van fills up before it gets heavy. So a carrier turns your box's volume into a weight, "
      "and bills for that or the actual weight, whichever is greater."
    </Term>
    <Term name="Length and girth">
      "Length is the longest side, however you hold the box. Girth is a tape around its middle: "
      "twice the other two sides. Some carriers add the length to it."
    </Term>
    <Term name="Fees and limits">
      "Go past a fee's line by any amount, and you pay all of it. Go past a limit, and the parcel "
      "is refused. Both are judged after the carrier has rounded the sides."
    </Term>
  </section>
}

view Term(name: Str, children: view()) {
  <div>
    <h2>{name}</h2>
    <p class="muted">children()</p>
  </div>
}
