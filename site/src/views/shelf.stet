// The tabs under the working.
import widgets/tabs
import ../units/catalog { Catalog }
import ../working/question { Question }
import ./element_table { ElementTable }
import ./examples { Examples }
import ./guide { Guide }
import ./own_units { OwnUnits }
import ./unit_table { UnitTable }

pub table Section | label: Str {
  examples        | "Examples"
  own_units       | "Your units"
  all_units       | "All units"
  elements        | "Elements"
  guide           | "Help"
}

pub view Shelf(catalog: Catalog, edit section: Section, on.ask: Question) {
  <tabs.Tabs
    id="shelf"
    aria-label="More"
    items={Section.all}
    selected={@section}
    on.select={@section = value}
  >
    view label(item) { {item.label} }
  </tabs.Tabs>

  // With a least height, the page doesn't jump when a shorter tab is chosen.
  <tabs.Panel id="shelf" style.min-height="18rem">
    match @section {
      :examples => <Examples on.ask={on.ask(value)}/>
      :own_units => <OwnUnits/>
      :all_units => <UnitTable catalog={catalog}/>
      :elements => <ElementTable/>
      :guide => <Guide on.ask={on.ask(value)}/>
    }
  </tabs.Panel>
}
