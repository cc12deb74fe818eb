// A small rulebook and crops for the tests. Most scenes release this rulebook as edition 1.
import json
import time
import ./crop { Crop, Day, Spray }
import ./rulebook { Code, Limit, Rulebook }

// Nordic allows fewer copper sprays, and Pacific wants the longer wait. Only Nordic lists spinosad.
pub fn rules() -> Rulebook {
  json.try_decode<Rulebook>(`
    {
      "products": {
        "cuprox": {"name": "Cuprox", "ingredients": ["copper"]},
        "duo": {"name": "Duo", "ingredients": ["copper", "mancozeb"]},
        "spino": {"name": "Spino", "ingredients": ["spinosad"]}
      },
      "buyers": {
        "nordic": {"name": "Nordic", "limits": {
          "copper": {"max_applications": 2, "waiting_days": 7},
          "mancozeb": {"max_applications": 1, "waiting_days": 30},
          "spinosad": {"max_applications": 3, "waiting_days": 0}
        }},
        "pacific": {"name": "Pacific", "limits": {
          "copper": {"max_applications": 4, "waiting_days": 21},
          "mancozeb": {"max_applications": 0, "waiting_days": 0}
        }}
      }
    }
    `)
    else panic("that's a rulebook")
}

// The sample rules, with another limit on copper for Nordic.
pub fn revised(max_applications: Int, waiting_days: Int) -> Rulebook {
  var changed = rules()
  changed.buyers["nordic"].limits["copper"] = Limit { max_applications, waiting_days }
  changed
}

pub fn day(text: Str) -> Day { time.Date.parse(text) else panic("that's a date") }

// A crop that's picked on 2027-06-30. Each spray is a product and a date.
pub fn crop_for(buyers: [Code], sprays: [(Code, Str)] = []) -> Crop {
  Crop {
    buyers,
    harvest_date: day("2027-06-30"),
    sprays: sprays.map(((product, on)) => Spray { product, on: day(on) }),
  }
}
