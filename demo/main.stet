// A front page, on which one story stays third and another stays last while the news comes and
// goes.
import pinlist { Pin, PinId, PinList }

data Story { title: Text, views: Size = 0 }

fn title_of(page: PinList<Story>, id: PinId) -> Text {
  page.get(:pinned(id))?.title else panic("a fresh report only names pins that are in the list")
}

fn explain(page: PinList<Story>, pin: Pin) -> Text {
  title = title_of(page, pin.id)
  moved = "{title} is at number {pin.position + 1}"
  match pin.standing {
    :in_place => "{title} has its place back."
    :outranked(rival) => "{moved}, because {title_of(page, rival)} has its place."
    :too_short => "{moved}, because the page is too short."
  }
}

fn publish(edit page: PinList<Story>, heading: Str) {
  Console.print(heading)
  page.each((position, slot, story) => {
    mark = if slot is :pinned(_) { " (pinned)" } else { "" }
    Console.print("  {position + 1}. {story.title}{mark}")
  })

  for pin in page.take_reports() { Console.print("  ! {explain(page, pin)}") }
}

fn main() {
  var page = PinList.new([
    Story { title: "Harbor reopens", views: 40 },
    Story { title: "Otters return", views: 90 },
    Story { title: "Council votes", views: 10 },
  ])

  page.add_pinned(Story { title: "Interview" }, :front(2), priority: 1)
  page.add_pinned(Story { title: "Crossword" }, :back(0))
  publish(edit page, "The interview is pinned third, and the crossword last")

  page.push_free(Story { title: "Comet tonight", views: 70 })
  page.sort_free_by(story => -story.views)
  publish(edit page, "A story arrives, and the page is sorted by views")

  warning = page.add_pinned(Story { title: "Storm warning" }, :front(2), priority: 9)
  publish(edit page, "A stronger pin asks to be third")

  _ = page.remove(:pinned(warning))
  publish(edit page, "The storm passes")

  news = page.replace_free([])
  publish(edit page, "All the news is taken down")

  page.replace_free(news)
  publish(edit page, "The news is put back")
}
