// The requests about modules: DISABLE and ENABLE.
part of depot

pub fn Depot.module_at(self, id: ModuleId) -> read PowerModule {
  @cabinets[id.cabinet].modules[id.index]
}

// This module is in service or out of it as `is_in_service` says, and every other is as it was.
spec fn sets_only(id: ModuleId, is_in_service: Bool, before: [Cabinet], after: [Cabinet]) -> Bool {
  every cabinet_index, cabinet in after {
    every module_index, each in cabinet.modules {
      is_chosen = id == ModuleId { cabinet: cabinet_index, index: module_index }
      was = before[cabinet_index].modules[module_index]
      each.is_in_service == if is_chosen { is_in_service } else { was.is_in_service }
    }
  }
}

// Takes a module out of service, or puts it back. It only shares the power afresh if that's a
// change. The module stays on any bus that it's on until the next step.
pub fn Depot.set_service(edit self, id: ModuleId, is_in_service: Bool) {
  claim succeeds == (id.cabinet < @layout.cabinets and 0 <= id.index < @layout.modules)
  claim sets_only(id, is_in_service, old @cabinets, @cabinets)
  claim changes_only(none, old @cabinets, @cabinets)

  // A refusal or a repeat changes nothing, and otherwise the allowance is shared out afresh.
  claim if fails or (old @cabinets)[id.cabinet].modules[id.index].is_in_service == is_in_service {
    self == old self
  } else {
    serves_only_needs(@cabinets, @now)
      and serves_most_urgent(@cabinets, @allowance, @layout.modules * @layout.module_kw, @now)
  }

  named = @cabinets.get(id.cabinet)?.modules.get(id.index) else fail Rejection.no_module
  if named.is_in_service == is_in_service { return }

  @cabinets[id.cabinet].set_service(id.index, is_in_service)
  sharing.share_afresh(edit @cabinets, @allowance, @layout.cabinet_kw(), @now)
}
