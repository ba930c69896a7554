// The address names the road or the tour, so that a reload, a bookmark or a link comes back to it.
import browser
import router
import ./choice { Choice }
import ./road { Seed }
import ./seeds
import ./tour { Tour }

// What the page's address names, if anything. A tour outranks a road.
pub fn read_choice() -> Choice? {
  if number_under("tour") is some(number) { return :tour(Tour(number)) }
  :road(try number_under("road"))
}

pub fn show(choice: Choice) { router.replace(query_for(choice)) }

pub fn link_to(choice: Choice) -> Text {
  "{window.location.origin}{window.location.pathname}{query_for(choice)}"
}

fn number_under(key: Str) -> Seed? { seeds.parse(try router.query(key)) }

fn query_for(choice: Choice) -> Href {
  match choice {
    :road(seed) => "?road={seed}"
    :tour(tour) => "?tour={tour.number}"
  }
}
