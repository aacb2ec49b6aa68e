// Writes a config file for the tests, as an operator would. Nothing is checked here, so it can
// have mistakes.
import json { Json }

pub data QuotaEntry { searches: Int, per_seconds: Int }
pub data SupplierEntry is Json { name: Text, url: Text, quota: QuotaEntry }
pub data TripEntry is Json { from: Text = "LHR", to: Text = "CDG", days_ahead: Int = 7 }

pub data RegionEntry {
  name: Text,
  suppliers: List<Text>,
  trips: List<TripEntry> = [TripEntry {}],
  terms: Text? = none,  // in JSON
}

pub data ConfigFile {
  currency: Text = "EUR",
  suppliers: List<SupplierEntry> = [],
  regions: List<RegionEntry> = [],
  sections: Map<Text, Text> = Map(),  // the JSON of each optional one, such as "patience"
}

// A supplier that's never searched.
pub fn example_supplier(name: Str) -> SupplierEntry {
  quota = QuotaEntry { searches: 60, per_seconds: 60 }
  SupplierEntry { name, url: "https://{name}.example/", quota }
}

fn RegionEntry.to_json(self) -> Text {
  var fields = json.object().put("name", @name).put("suppliers", @suppliers).put("trips", @trips)
  if @terms is some(terms) { fields = fields.raw("terms", terms) }
  fields.finish()
}

pub fn ConfigFile.to_json(self) -> Text {
  var fields = json.object()
    .put("currency", @currency)
    .put("suppliers", @suppliers)
    .raw_list("regions", @regions.map(region => region.to_json()))
  for key, section in @sections { fields = fields.raw(key, section) }
  fields.finish()
}
