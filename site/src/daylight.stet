// The page is dark, to spare night vision, and can be made light for sun on snow.
import storage

live setting = storage.slot("daylight", false, area: :device)

pub live is_on = @setting.value

pub view DaylightSwitch() {
  <label>
    <input type="checkbox" role="switch" checked={@is_on} on.change={@setting.set(checked)}/>
    "Light screen, for daytime"
  </label>
}
