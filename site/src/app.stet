// A bath-by-bath guide for washing jeans. README.md says how the files are arranged.
import site
import ./screens/floor
import ./screens/guide
import ./screens/layout { Layout, Missing }
import ./screens/load
import ./screens/machines
import ./screens/recipe_editor
import ./screens/recipes
import ./screens/record
import ./screens/records
import ./state/timing { DeviceClock, RealClock }

with DeviceClock = RealClock {}

// The network doesn't always reach a wash floor.
const config = site.Config { offline: site.Offline {} }

view NotFound() at else in Layout { <Missing/> }
