// Shows that a search from the starting devices finds exactly those that a chain reaches.
part of trust

spec fn is_start(devices: [Device], backing: Backing, position: Int) -> Bool {
  0 <= position < devices.size
    and not devices[position].is_suspect
    and (devices[position].is_confirmed or (backing is :loose and devices[position].joined_alone))
}

spec fn is_step(devices: [Device], backing: Backing, voucher: Int, device: Int) -> Bool {
  0 <= device < devices.size
    and not devices[device].is_suspect
    and is_link(devices, backing, voucher, device)
}

// Each device that was found is a start, or a step from one that was found earlier.
spec fn is_justified(devices: [Device], backing: Backing, found: [Size]) -> Bool {
  every at in 0..found.size {
    is_start(devices, backing, found[at])
      or any earlier in 0..at { is_step(devices, backing, found[earlier], found[at]) }
  }
}

// Every start was found, and so was every step from a device that was found.
spec fn is_complete(devices: [Device], backing: Backing, found: Set<Size>) -> Bool {
  (every device in 0..devices.size {
    if is_start(devices, backing, device) { found.has(device) }
  })
    and every voucher in 0..devices.size {
      every device in 0..devices.size {
        if found.has(voucher) and is_step(devices, backing, voucher, device) { found.has(device) }
      }
    }
}

proof fn chain_backs(devices: [Device], backing: Backing, chain: Chain, to: Int) {
  require is_chain(devices, backing, chain, to)
  claim is_backed(devices, backing, to)
}

proof fn step_extends_chain(devices: [Device], backing: Backing, voucher: Int, device: Int) {
  require is_backed(devices, backing, voucher), is_step(devices, backing, voucher, device)
  claim is_backed(devices, backing, device)

  prove every chain: Chain {
    if is_chain(devices, backing, chain, voucher) { is_backed(devices, backing, device) }
  } by {
    chain_backs(devices, backing, Chain { positions: chain.positions + [device] }, device)
  }
}

proof fn found_is_backed(devices: [Device], backing: Backing, found: [Size], at: Int) {
  require is_justified(devices, backing, found), 0 <= at < found.size
  claim is_backed(devices, backing, found[at])
  decreases at

  if is_start(devices, backing, found[at]) {
    chain_backs(devices, backing, Chain { positions: [found[at]] }, found[at])
  } else {
    prove every earlier in 0..at {
      if is_step(devices, backing, found[earlier], found[at]) {
        is_backed(devices, backing, found[at])
      }
    } by {
      found_is_backed(devices, backing, found, earlier)
      step_extends_chain(devices, backing, found[earlier], found[at])
    }
  }
}

proof fn search_is_exact(devices: [Device], backing: Backing, found: Set<Size>) {
  require is_justified(devices, backing, found.keys()), is_complete(devices, backing, found)
  claim every position in 0..devices.size {
    found.has(position) == is_backed(devices, backing, position)
  }

  prove every at in 0..found.keys().size { is_backed(devices, backing, found.keys()[at]) } by {
    found_is_backed(devices, backing, found.keys(), at)
  }
}
