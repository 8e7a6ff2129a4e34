// The morning's report, which lies over the sunlit orchard.
import widgets/tabs
import ./diary { Diary }
import ./game
import ./ledger { Ledger }
import ./maps { Maps }
import ./rules/harvest { coldest_tree, survey }

table Sheet | title: Str {
  maps      | "Maps"
  ledger    | "Every tree"
  orchard   | "The orchard"
}

pub view Report() {
  var sheet = Sheet.maps
  var chosen = coldest_tree(survey(game.night, game.night))
  live crops = survey(game.night, game.night)

  <section class="report" class.clear={@sheet == :orchard} aria-label="The morning's report">
    <tabs.Tabs
      id="report"
      aria-label="Report"
      items={Sheet.all}
      selected={@sheet}
      on.select={@sheet = value}
    >
      view label(item) { {item.title} }
    </tabs.Tabs>
    <tabs.Panel id="report">
      if @sheet == :maps {
        <Maps crops={@crops} chosen={edit @chosen}/>
        <Diary crops={@crops} chosen={edit @chosen}/>
      } else if @sheet == :ledger {
        <Ledger crops={@crops}/>
      }
    </tabs.Panel>
  </section>
}
