// A change in the client's own words, which isn't settled yet.
import ../../share/writing { Words }
import ../../src/commissions { Details }
import ./layout { Notice }

// `children` are the buttons that end the change without making it.
pub view WaitingWish(details: Details, words: Words, reason: Str, children: view()) {
  <Heading details={details}/>
  <p class="written words"><strong>"“{words}”"</strong></p>
  if not reason.is_blank() { <p class="written">"“{reason}”"</p> }
  <div class="row">children()</div>
}

view Heading(details: Details) {
  live client = details.summary.client

  match details.summary.side {
    :client => <Notice
      title="You've asked for a change"
      text="It has no price yet. The animator will make you an offer, or decline it."
    />
    else => <Notice
      title="{@client} would like a change"
      text="It isn't on the price list, so it needs an offer."
    />
  }
}
