// The distance and the two travel times between each pair of neighbors on a street.
import fields
import extra/data_table
import ../rules/street { Link, Street }
import ../state
import ./number_field { NumberInput }

// `position` is that of the stop at the block's far end.
data Block { position: Size, name: Text, meters: Int, forward: Int, backward: Int }
Block is fields.Fields

pub view TravelTable(index: Size, road: Street) {
  live blocks = blocks_of(road)
  live columns = [
    data_table.column("name", "Between", sortable: false, cell_class: "wrap"),
    data_table.column("meters", "Distance", sortable: false),
    data_table.column("forward", street.heading(road.axis, :forward), sortable: false),
    data_table.column("backward", street.heading(road.axis, :backward), sortable: false),
  ]
  live table = data_table.table(@blocks, block => "{block.position}", @columns, is_paged: false)

  <data_table.Table table={@table} label="Travel times" class="travel">
    view cell(block, field) {
      <Cell index={index} road={road} block={block} field={field}/>
    }
  </data_table.Table>
}

view Cell(index: Size, road: Street, block: Block, field: Text) {
  fn set(changed: Link) {
    state.change(it => it.set_link(index, block.position, changed))
  }

  link = (road.stops.get(block.position) else return).link

  match field {
    "meters" => <NumberInput
      label="Distance, {block.name}"
      measure={:distance}
      number={block.meters}
      on.set={set(Link { ..link, meters: value })}
    />
    "forward" => <NumberInput
      label="{street.heading(road.axis, :forward)} time, {block.name}"
      measure={:travel}
      number={block.forward}
      on.set={set(Link { ..link, forward: value })}
    />
    "backward" => <NumberInput
      label="{street.heading(road.axis, :backward)} time, {block.name}"
      measure={:travel}
      number={block.backward}
      on.set={set(Link { ..link, backward: value })}
    />
    else => {
      "{block.name} "
      <small class="hint">
        "{speed(block.meters, block.forward)} and {speed(block.meters, block.backward)} km/h"
      </small>
    }
  }
}

fn blocks_of(road: Street) -> List<Block> {
  names = road.stops.map(stop => state.name_of(stop.junction))
  var blocks = List<Block>()
  for position in 1..road.stops.size {
    Link { meters, forward, backward } = road.stops[position].link
    name = "{names[position - 1]} – {names[position]}"
    blocks.push(Block { position, name, meters, forward, backward })
  }

  blocks
}

fn speed(meters: Int, seconds: Int) -> Text { (F64(meters) * 3.6 / F64(seconds)).to_fixed(0) }
