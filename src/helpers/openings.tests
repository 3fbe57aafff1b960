// The ways that many scenes begin, in `open_town`'s districts.
import server/scenarios { TestClient }
import ../route { Liters }
import ./scenes { driver, harbor, market, open_town, post_drum, restaurant, take_offer }

pub data Cast { admin: TestClient, ann: TestClient, luigi: TestClient }

// It's 09:00. Ann works from 08:00 to 16:00 with a 1,000 L tank, and her route is empty. Luigi is
// in Harbor.
pub fn ann_and_luigi() -> Cast {
  (admin, luigi, ann) = (open_town(), restaurant("luigi", harbor), driver("ann", from: "08:00"))
  Cast { admin, ann, luigi }
}

// Luigi posts a drum, and Ann takes it. Returns its id.
pub fn Cast.take_at_luigis(self, liters: Liters, until: Str = "18:00") -> Text {
  drum = post_drum(@luigi, liters, until: until)
  take_offer(@ann, drum)
  drum
}

// The cast, and Rosa in Market. `first` is Luigi's 800 L, whose door closes at 09:30, and `second`
// is Rosa's 300 L.
pub data Morning {
  admin: TestClient,
  ann: TestClient,
  luigi: TestClient,
  rosa: TestClient,
  first: Text,
  second: Text,
}

// Ann has taken the first drum.
pub fn one_load() -> Morning {
  (cast, rosa) = (ann_and_luigi(), restaurant("rosa", market))
  (first, second) = (cast.take_at_luigis(800, until: "09:30"), post_drum(rosa, 300))
  Morning { admin: cast.admin, ann: cast.ann, luigi: cast.luigi, rosa, first, second }
}

// She has both, with an unloading between them.
pub fn two_loads() -> Morning {
  morning = one_load()
  take_offer(morning.ann, morning.second)
  morning
}
