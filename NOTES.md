# Notes

## Open questions
- **What makes a variant more specific?** The one with more conditions is taken to be. So `host=desk` and `os=linux` tie on a Linux machine named desk, and the plan stops, where some people would expect the host to win.
- **What if the winning copy differs from what the machine has?** "The variant wins" and "the same bytes afterward" then disagree. The bytes are put first: the plan stops and names both copies, and she deletes the one that she doesn't want.
- **Does releasing a setting remove its managed copy?** It doesn't, since her other machines may still be linked to it.
- **Should the whole home be searched for dead links?** It isn't, since every run would then take as long as the home is large. They're found in adopted, local and released folders, in folders that a layer has, and on the way to a path that one of those lines names, as far as any `**` in it. So one is missed if both its line and its folder in the layer have been deleted. A `release` line for its path makes `apply` find it.
- **Should the whole home be searched for her own links too?** It isn't, for the same reason. So one that's deep in a local, released or unlisted folder can break, if it leads straight to a managed copy that's removed, or leaves a linked folder by `..`.
- **What if a local path is a link to something that she has adopted by name?** The `adopt` line wins, so `local .npmrc` doesn't keep `.config/npm/npmrc` home if that's listed. The alternative is to stop the plan, as it does when the target is only inside an adopted folder.
- **Should marking a shared file local remove its managed copy at once?** It does, so that a token stops being synced. A machine that gets the removal before it has run `apply` then loses the file. The alternative is to leave the copy, with a note.
- **What does a new machine get if its winning variant has no copy yet?** Nothing but a note, even if `common` has that path. The alternative is to start the variant from `common`'s copy.
- **Should a sync program's conflict files be recognized?** They aren't. One in an adopted folder is linked like any setting, and a conflicting copy of the list is ignored, along with any `local` line that only it has.

## Rules that must always hold
1. Every path that I adopt reads the same bytes afterward as before, even if the command is killed or the power fails halfway.
2. A folder that holds anything I marked local is never linked whole, and nothing local is ever put in the managed folder.
3. The most specific variant that matches this machine wins, and a tie stops the plan.
4. Releasing a setting gives me an ordinary file with the same bytes, and it stays that way.
5. No file of mine is overwritten or deleted unless the same bytes are kept somewhere else.
6. Looking at the plan changes nothing, and nor does a plan that stops.

## Other rules
- A variant of a file or subfolder overrides a variant of the folder that it's in, whatever their conditions.
- Several lines may name one variant, and they don't tie with each other. A path that has only variants is left alone on a machine that matches none.
- A variant with no copy yet starts as a copy of what the machine reads. Files that only this machine has are added to the layer.
- A tie anywhere in the list stops `plan` and `apply`. It doesn't stop `release`, which uses no variants.
- Host names are compared without case, as far as their first dot. Paths are compared exactly as they're spelled. On a disk that ignores case or how accents are encoded, the plan stops if the list, the home and a layer spell one name differently. That isn't noticed for a name with a wildcard, so `*.pem` misses `a.PEM`.
- A path given to `release` is absolute or is taken from the home folder, and not from the current one. One with a line break is refused.
- A release in a folder that has just been marked local restores the path that's named, with any folder link that it's behind. The rest waits for `apply`.
- A release leaves a symbolic link that isn't ours as it is. It gets a note if it was named, or is in a folder that a layer has.
- Deleting a line leaves its links as they are. `release` still restores them.
- Listing a path that's local, or inside something local, is a mistake in the list. The managed folder itself is always local.
- A `local` pattern that would match less than it seems to is refused: a bare `*.pem`, one that a shell would expand (with `[`, `{`, `\`, `$`, a backquote or `~user`), or `**` anywhere but just before the last name.
- A local file's managed copy is removed only if the home has the same bytes. Any other version gets a note. A local folder's copy stays whole, with a note, if any file in it differs.
- Symbolic links, sockets, pipes and mount points aren't adopted, and a folder that holds one is split. One that appears later in a linked folder doesn't split it.
- The plan stops if the list goes through a symbolic link that isn't ours, if a step would break or redirect one, or if a socket or a pipe would have to be moved home. The links that are checked are those in adopted or linked folders, and in the folders on the way to them.
- The plan stops if a path that a `local` line names leads by symbolic links to something adopted, unless that has an `adopt` or `variant` line of its own. Links that are merely inside a local folder don't count, nor do hard links or links outside the home, and a `**` is followed only toward what's adopted.
- A link of ours whose managed copy is gone is removed.
- Local and released folders are searched for such links on each run. Any part of them that can't be read is passed over.
- Links are absolute, so release the settings before moving the managed folder. If `~/settings` is a link that leads out of the home, name its target with `--store`.
- A copy keeps a file's permissions, group, ACL and modification time, but not its set-ID bits, its other extended attributes or its other hard links. A folder's copy keeps its permissions, group and ACL, or is closed to other users if it can't. The folders that are made are always writable by their owner.
- Where a file or folder meets an existing managed copy, the owner keeps the permissions of either, and other users only those of both. If the copy has another group, or lacks the original's ACL, they get only what the original gave both its group and everyone else. An ACL entry that shuts one user out isn't carried over there.
- When a setting is moved to a layer, or replaced by a link to it, the layer's folders above it become as closed as the home's. The plan doesn't show that.
- On Linux, a file that's open for writing isn't moved, and nor is a link to it replaced. The run ends there with 3.
- Nothing is replaced on a disk that can't swap two names in one step, such as NFS, since the path would be missing for a moment.
- `.adopt-draft` and `.adopt-spare` are reserved names, which the next run sweeps up after an interruption. If a file was saved just as its path was replaced or unlinked, that version stays in `.adopt-spare`, and runs stop until she has dealt with it. If it was saved through a link, it stays in the managed copy, and that run ends with 3 to say so.
- A run waits for another that's using the same managed folder. An edit to the list during a release is kept, unless it comes in the instant before the list is replaced.
