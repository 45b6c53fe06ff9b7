// The row of tools above the map.
import icons { Icon }
import ./tools { Tool }

pub view Toolbar() {
  <div class="tools" role="group" aria-label="Tools">
    for tool in Tool.all {
      <button
        class="plain tool-{tool.name}"
        aria-pressed={tools.tool == tool}
        data-tip={tool.label}
        data-tip-keys={tool.shortcut.upper_ascii()}
        on.click={tools.choose(tool)}
      >
        <ToolIcon tool={tool}/>
        {tool.label}
      </button>
    }
  </div>
}

pub view ToolIcon(tool: Tool) {
  match tool {
    :select => <Icon name={icons.mouse_pointer_2}/>
    :building => <Icon name={icons.building}/>
    :footpath => <Icon name={icons.footprints}/>
    :entrance => <Icon name={icons.door_open}/>
    :window => <Icon name={icons.grid_2x2}/>
    :truck_road => <Icon name={icons.truck}/>
    :gate => <Icon name={icons.log_in}/>
    :no_bin_area => <Icon name={icons.trees}/>
    :pin => <Icon name={icons.plug_zap}/>
    :erase => <Icon name={icons.eraser}/>
  }
}
