// Prints what a process had at one line, under the places where those files were opened.
import ./ledger { ProcessId }
import ./replay { Handle, Holding, Replay, Shortage }
import ./site_list
import ./sites { Folders, Site }
import ./words

pub fn print_shortages<E>(
  replay: Replay,
  shortages: [(ProcessId, Shortage)],
  is_brief: Bool,
  say: fn(Str) fails E,
) {
  say("Out of handles: {shortages.size.with_commas()}")
  for (process, shortage) in shortages {
    again = if shortage.times > 1 {
      " It ran out {shortage.times.with_commas()} times."
    } else {
      ""
    }

    say("  {summary(replay, process, shortage.holding)}, when {shortage.call} failed.{again}")
    print_handles(replay, shortage.holding, is_brief, say)
  }
}

pub fn print_peak<E>(replay: Replay, is_brief: Bool, say: fn(Str) fails E) {
  peak = replay.peak() else return say("Most handles at once: none")
  say("Most handles at once: {peak.holding.count.with_commas()}")
  say("  {summary(replay, peak.process, peak.holding)}.")
  print_handles(replay, peak.holding, is_brief, say)
}

fn summary(replay: Replay, process: ProcessId, holding: Holding) -> Text {
  holder = words.process(replay, process, holding.line + 1)  // The line has taken effect.
  "{holder} had {holding.count.with_noun("known handle")} at line {holding.line}"
}

fn print_handles<E>(replay: Replay, holding: Holding, is_brief: Bool, say: fn(Str) fails E) {
  folders = Folders(replay, holding.handles.map(handle => handle.file))
  groups = by_site(replay, folders, holding.handles)
  for site in groups.keys().sorted_by(site => -groups[site].size) {
    group = groups[site]
    site_list.print_group(
      replay,
      site,
      group.map(handle => handle.file),
      "handle",
      is_brief,
      at => {
        "handle {group[at].number}: {words.file(replay, group[at].file)}"
      },
      line => say("    {line}"),
    )
  }
}

// The groups, and the handles in each, are in order of number.
fn by_site(replay: Replay, folders: Folders, handles: [Handle]) -> Map<Site, List<Handle>> {
  // Each handle is under its own site, and each site has all of its handles and no others.
  claim every handle in handles { result.has(folders.site_of(replay, handle.file)) }
  claim every site, group in result {
    group == in_order(handles).filter(handle => folders.site_of(replay, handle.file) == site)
  }

  claim every site, group in result {
    every handle in group {
      handles.has(handle)
        and handle.file < replay.files.size
        and sites.is_origin(site, replay.files[handle.file])
    }
  }

  in_order(handles).group_by(handle => folders.site_of(replay, handle.file))
}

fn in_order(handles: [Handle]) -> List<Handle> {
  claim is_permutation(result, handles)

  handles.sorted_by(handle => (handle.number, handle.file))
}
