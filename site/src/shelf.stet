// Draws an edition's copies as a shelf of books, with gaps for those that are missing.

// More than this wouldn't fit on a phone.
const most_spines = 60

data Part { key kind: Literal, words: Text, copies: Int }

// `set_aside` is the loans that were left out of the settlement, and so aren't in `lent`.
pub view Shelf(lent: Int, held: Int, set_aside: Int) {
  live copies_per_spine = max((max(lent, held) + set_aside).ceil_div(most_spines), 1)
  live parts = [
    Part { kind: "back", words: "came back", copies: min(lent, held) },
    Part { kind: "missing", words: "missing", copies: lent - held },
    Part { kind: "aside", words: "set aside", copies: set_aside },
    Part { kind: "extra", words: "extra", copies: held - lent },
  ].filter(part => part.copies > 0)

  <figure>
    <div class="shelf" aria-hidden="true">
      for part in @parts {
        for spine in 0..part.copies.ceil_div(@copies_per_spine) { <span class={part.kind}></span> }
      }
    </div>
    <figcaption>
      <span><b>{(lent + set_aside).with_commas()}</b> " lent"</span>
      for part in @parts {
        <span><i class={part.kind}></i> <b>{part.copies.with_commas()}</b> " {part.words}"</span>
      }
      if @copies_per_spine > 1 {
        <span class="scale">"Each spine is about {@copies_per_spine.with_commas()} copies"</span>
      }
    </figcaption>
  </figure>
}
