// An issue's pasted text, with each phrase that the page read marked in it.
import ../navigation { address_of }
import ../reading/highlights { Piece }
import ../reading/thread { Meaning }
import ../rules/tracker { Id }

table tone(meaning: Meaning) -> Literal {
  :link(:duplicate_of)                => "duplicate"
  :link(_)                            => "link"
  :support                            => "support"
  :state or :details                  => "state"
  :denial or :guess or :about_another => "unlinked"
}

table explanation(meaning: Meaning) -> Str {
  :link(:blocked_by)   => "Read as: waits on"
  :link(:blocks)       => "Read as: holds up"
  :link(:fixed_by)     => "Read as: waits for a fix"
  :link(:fixes)        => "Read as: is a fix for"
  :link(:duplicate_of) => "Read as: is a duplicate"
  :support             => "Read as: somebody is waiting"
  :state               => "Read as: opens or closes the issue"
  :details             => "Read as: its assignees, labels or type"
  :denial              => "Not linked, since it says that this isn't so"
  :guess               => "A guess. It only counts if it's about a duplicate, and the issue is closed"
  :about_another       => "Not linked, since only an issue's own text can make it a duplicate"
}

// The heading is left out unless something was read from it, since the title is shown already.
pub view IssueText(id: Id, text: Str, home: Str) {
  live lines = highlights.mark_up(id, text, home)

  <div class="text">
    for at, line in @lines key at {
      if at == 0 and line.pieces.all(piece => piece.meaning is none) { continue }
      <p class.skipped={not line.is_prose}>
        for place, piece in line.pieces key place { <MarkedPiece piece={piece}/> }
      </p>
    }
  </div>
}

view MarkedPiece(piece: Piece) {
  if piece.meaning is some(meaning) {
    <mark data-tone={tone(meaning)} data-tip={explanation(meaning)}><Words piece={piece}/></mark>
  } else {
    <Words piece={piece}/>
  }
}

// A link has its mark's tip too, since the keyboard can only stop at the link.
view Words(piece: Piece) {
  if piece.target is some(id) {
    <a href={address_of(id)} data-tip={piece.meaning.map(meaning => explanation(meaning))}>
      {piece.text}
    </a>
  } else {
    {piece.text}
  }
}
