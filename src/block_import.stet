// Turns a CSV of blocks into a model file, and a summary of it.
import ./block { Block }
import ./block_csv { BlockList, ReadOptions }
import ./block_tree
import ./grid { Fit }
import ./model_file { ModelFile }
import ./node_rules
import ./octree
import ./overlap
import ./report
import ./rock { Cell }
import ./tally
import ./units { metres_text }
import ./writer

const max_cells = 50_000_000

pub data Imported { model: List<u8>, summary: Text }
pub data BadBlocks { message: Text }

pub fn convert(bytes: [u8], options: ReadOptions) -> Imported {
  // The model is the tree of just the blocks that were read, on the grid that was chosen for them.
  claim if succeeds {
    any block_csv.read_blocks(source, used) returned list {
      source == bytes and identical(used, options) and any grid.fit(fitted) returned fit {
        fitted == list.blocks and any writer.encode(frame, root) returned model {
          result.model == model
            and frame == fit.frame
            and block_tree.shows_blocks(root, fit.cube, list.blocks)
        }
      }
    }
  }

  // This holds because `read_back` checks it.
  claim if succeeds {
    ModelFile(result.model) returns file and node_rules.is_sound(file)
  }

  list = block_csv.read_blocks(bytes, options) catch e {
    fail BadBlocks { message: "line {e.line}: {e.message}" }
  }

  fit = fit_blocks(list.blocks)
  model = encode_blocks(list.blocks, fit)
  Imported { summary: summary(list, fit, read_back(model)), model }
}

fn fit_blocks(blocks: [Block]) -> Fit {
  if blocks.is_empty() { fail BadBlocks { message: "there are no blocks" } }
  overlap.check(blocks) catch e {
    fail BadBlocks { message: "the blocks on line {e.first_line} and line {e.second_line} overlap" }
  }

  grid.fit(blocks) catch e {
    fail match e {
      :base_too_far(size) => beyond_limit(size, "its base more than 1,000 km from elevation 0")
      :cube_too_large(size) => beyond_limit(size, "an edge of more than 1,000 km")
    }
  }
}

fn encode_blocks(blocks: [Block], fit: Fit) -> List<u8> {
  proved require block.are_apart(blocks) and fit.holds(blocks)

  root = block_tree.build(blocks, fit, max_cells) catch _ {
    fail beyond_limit(fit.frame.smallest_edge, "more than 50 million cells")
  }

  writer.encode(fit.frame, root)
}

fn beyond_limit(grid_size: Int, excess: Str) -> BadBlocks {
  BadBlocks { message: "on a grid of {metres_text(grid_size)} m, the model would have {excess}" }
}

// Reads the model as `table` will, so that a slip in the writer can't leave a corrupt file.
fn read_back(model: [u8]) -> List<Cell> {
  octree.read_cells(ModelFile(model)) catch _ { panic("the writer only makes sound models") }
}

fn summary(list: BlockList, fit: Fit, cells: [Cell]) -> Text {
  proved require rock.fit_in_largest_cube(cells)

  (tonnes, grade) = report.figures(tally.all_rock(cells))
  """
    Blocks: {list.blocks.size}
    Grades filled in: {list.filled_grade_count}
    Elevations (m): {metres_text(fit.bounds.z.low)} to {metres_text(fit.bounds.z.high)}
    Grid (m): {metres_text(fit.frame.smallest_edge)}
    Cells: {cells.size}
    Tonnes: {tonnes}
    Grade (%): {grade}

    """
}
