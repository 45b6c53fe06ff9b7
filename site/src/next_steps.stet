// Says what the drawing still lacks, and hands over the tool for it.
import ./complex { Complex }
import ./roads { open_roads }
import ./tools { Tool }
import ./toolbar { ToolIcon }

table Lack   | tool: Tool  | task: Str                | reason: Str {
  entrances  | :entrance   | "Place the entrances"    | "Each has its own households."
  footpaths  | :footpath   | "Draw the footpaths"     | "Walks are measured along them."
  truck_road | :truck_road | "Draw the truck's roads" | "Sites have to be within its reach."
  windows    | :window     | "Mark the windows"       | "Until then, a site could end up under one."
}

fn has_lack(complex: Complex, lack: Lack) -> Bool {
  match lack {
    :entrances => complex.entrances.is_empty()
    :footpaths => complex.footpaths.is_empty()
    :truck_road => open_roads(complex).is_empty()
    :windows => complex.windows.is_empty()
  }
}

pub view NextSteps(complex: Complex) {
  lacks = Lack.all.filter(lack => has_lack(complex, lack))

  if lacks.is_empty() { return }
  <section class="next-steps">
    <h3>"Still to draw"</h3>
    for lack in lacks {
      <button class="plain" aria-label={lack.task} on.click={tools.choose(lack.tool)}>
        <ToolIcon tool={lack.tool}/>
        <span><strong>{lack.task}</strong>" "<small>{lack.reason}</small></span>
      </button>
    }
  </section>
}
