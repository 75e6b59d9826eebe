// A student's list, and the button that adds a project to it.
import ../../src/catalog { Listing }
import ../../src/choices { Choices }
import ./project_tags { full_warning }
import ./ranked_list { AddButton, Entry, RankedList, with_pending }

helper chosen(choices: Choices) {
  live pending = Server.choices.change.pending.map(call => call.args.step)
  pub live is_saving = not @pending.is_empty()
  pub live ids = with_pending(choices.listings.map(listing => listing.id), @pending)
}

// `others` has any project that may be added from this screen, so that it can be shown at once.
pub view MyChoices(choices: Choices, others: List<Listing> = []) {
  live list = chosen(choices)
  live known = choices.listings + others
  live entries = @list.ids.filter_map(id => @known.first_where(it => it.id == id).map(entry_for))

  <RankedList
    title="Your list"
    entries={@entries}
    may_change={choices.may_change}
    is_saving={@list.is_saving}
    empty="You haven't listed any projects."
    on.change={Server.choices.change(choices.round, value)}
  >
    if choices.stage == :single { "Only you can see this. " } else { "{what_is_shown(choices)} " }
    if choices.stage != :locked {
      "Put what you want most first, since aiming high can't cost you a lower choice. "
    }
    "You won't be given a project that you leave off."
  </RankedList>
}

fn what_is_shown(choices: Choices) -> Str {
  if choices.stage == :locked {
    "Lists are locked. Each supervisor sees which of their own projects you listed, but never the order, though results may hint at it."
  } else {
    "Once lists are locked, each supervisor will see which of their own projects you listed, but never the order, though results may hint at it."
  }
}

// Goes on each screen that has a ChooseButton, since the list itself isn't always in view there.
pub view TwoStageNotice(choices: Choices) {
  if choices.stage != :single { <p class="alert two-stage">{what_is_shown(choices)}</p> }
}

fn entry_for(listing: Listing) -> Entry {
  Entry {
    id: listing.id,
    title: listing.advert.title,
    detail: listing.supervisor,
    warning: if listing.is_on_offer {
      full_warning(listing)
    } else {
      "Withdrawn, so it will be skipped"
    },
  }
}

pub fn is_offered_to(choices: Choices, listing: Listing) -> Bool {
  listing.is_on_offer and listing.round == choices.round
}

pub view ChooseButton(listing: Listing, choices: Choices) {
  live list = chosen(choices)

  <AddButton
    id={listing.id}
    title={listing.advert.title}
    ids={@list.ids}
    may_add={choices.may_change and is_offered_to(choices, listing)}
    on.add={Server.choices.change(choices.round, :add(listing.id))}
  />
}
