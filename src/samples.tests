// Tables and manifests that several modules' tests use.
import ./billing
import ./manifests
import ./tariffs

const supplied_bytes: [u8] = embed "../tariff.csv"

pub const table_header = "rule,surcharge,zones,weight_kg,length_cm,size_cm,price,reason\n"

// Returns a table of these rules, with the list of these surcharges last.
pub fn table_of(surcharges: Str, rules: Str) -> Text {
  "{table_header}{rules}\nsurcharges,{surcharges},,,,,,\n"
}

pub fn supplied() -> Text {
  supplied_bytes.utf8() else panic("the supplied table is UTF-8")
}

// Returns the supplied table after a clerk's edit.
pub fn edited(before: Str, after: Str) -> Text {
  if not supplied().contains(before) { panic("the table doesn't have the text to edit") }
  supplied().replace(before, after)
}

// Returns the supplied table without any rule for this surcharge. The list still has it.
pub fn without_rules_for(surcharge: Str) -> Text {
  supplied().lines().filter(row => not row.contains(",{surcharge},")).join("\n")
}

pub const manifest_header = "parcel,customer,to,kg,cm\n"

pub fn manifest_of(rows: [Str]) -> Text { manifest_header + rows.join("\n") }

// Returns the billed and held lines for a manifest with these rows.
pub fn lines_of(rows: [Str], tariff: Str = supplied()) -> List<billing.Line> {
  var reader = manifests.Reader()
  billing.lines(tariffs.parse(tariff), reader.parse(manifest_of(rows)))
}
