// The morning's report, which lies over the sunlit orchard.
import widgets/tabs
import ./diary { Diary }
import ./ledger { Ledger }
import ./maps { Maps }
import ./rules/harvest { Harvest }

table Sheet | title: Str {
  maps      | "Maps"
  ledger    | "Every tree"
  orchard   | "The orchard"
}

pub view Report(harvest: Harvest) {
  var sheet = Sheet.maps
  var chosen = harvest.coldest_tree()

  <section class="report" class.clear={@sheet == :orchard} aria-label="The harvest report">
    <tabs.Tabs
      id="report"
      aria-label="Report"
      items={Sheet.all}
      selected={@sheet}
      on.select={@sheet = value}
    >
      view label(item) { {item.title} }
    </tabs.Tabs>
    <tabs.Panel id="report">
      if @sheet == :maps {
        <Maps harvest={harvest} chosen={edit @chosen}/>
        <Diary harvest={harvest} chosen={edit @chosen}/>
      } else if @sheet == :ledger {
        <Ledger harvest={harvest}/>
      }
    </tabs.Panel>
  </section>
}
