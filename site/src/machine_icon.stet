import icons { Icon }
import ../../src/machine { Kind }

// Washing is blue drops and drying is orange wind, on every screen.
pub view MachineIcon(kind: Kind) {
  <span class="machine-icon {kind.name}">
    <Icon name={if kind is :washer { icons.droplets } else { icons.wind }}/>
  </span>
}
