# Notes

## Open questions about the spec

- **What happens once configured devices hold the whole pool?** The spec marks an address
  configured and never frees it, so a pool of 8 would end a run after 8 good descriptors. Since the
  bus is hot-plug, the device that was configured longest ago is unplugged when no address is free.
- **What does it mean for a parser to leak an address?** The fuzzer owns the pool, so a parser can
  only waste an address by configuring a device that sent garbage. That is a finding. So is
  rejecting a valid descriptor, or a parser that rejects everything would pass.
- **When do two runs "fail in the same way"?** When the parser ends alike (the same signal, the same
  exit code, a hang or the same wrong answer) and the descriptors have the same label. Without the
  label, one segmentation fault could shrink into another and hide it. The price is that one bug may
  be reported under several labels.
- **The spec gives no descriptor format, and no way for a parser to report.** Both are invented in
  README.md.

## Rules that must always hold

1. The same seed always generates the same descriptors.
2. Every address that is handed out ends the run either configured or back in the pool, even if the
   run is interrupted.
3. No address is ever held by two attaches.
4. An address is released only after its parser process has exited.
5. A shrunk reproducer still makes the parser fail in the same way.
6. A descriptor's declared length is checked against its actual byte count before it is labeled, so
   one with a wrong length is never called valid.
