import widgets/tabs
import ./allowances_grid { AllowancesGrid }
import ./burns_grid { BurnsGrid }
import ./ledger { Ledger }
import ./parts_grid { PartsGrid }
import ./tanks_grid { TanksGrid }

table Sheet  | label: Str {
  parts      | "Parts"
  burns      | "Burns"
  tanks      | "Tanks"
  allowances | "Allowances"
  ledger     | "Mass by phase"
}

pub view Workbook() {
  var shown = Sheet.parts

  <section class="panel workbook" aria-label="Workbook">
    <tabs.Tabs
      id="sheets"
      aria-label="Grids"
      items={Sheet.all}
      selected={@shown}
      on.select={@shown = value}
    >
      view label(sheet) { {sheet.label} }
    </tabs.Tabs>
    <tabs.Panel id="sheets">
      match @shown {
        :parts => <PartsGrid/>
        :burns => <BurnsGrid/>
        :tanks => <TanksGrid/>
        :allowances => <AllowancesGrid/>
        :ledger => <Ledger/>
      }
    </tabs.Panel>
  </section>
}
