// What the accountant's software knows of one search, from its events alone.
import ./desk { Notice }
import ./documents { Id }
import ./search { Event, Status }

pub data Screen { shown: Map<Int, List<Id>> = Map(), status: Status = :searching }

pub fn Screen.show(edit self, events: [Event]) {
  for event in events {
    match event {
      :suggested(it) => @shown[it.number] = it.combination.ids()
      :withdrawn(number, _) => expect @shown.swap_remove(number) is not none
      :status(status) => @status = status
    }
  }
}

// For a desk that has just that search.
pub fn Screen.show_progress(edit self, notices: [Notice]) {
  for notice in notices {
    if notice is :progress(_, event) { @show([event]) }
  }
}
