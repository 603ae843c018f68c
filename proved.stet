// Has `stet prove` show that none of the package's guards can fail. A panic partway through an undo
// or a redo would leave a shared step half done.
//
// The line is here and not in crossundo.stet, where it would have each importer's release prove the
// claims behind those guards again for its own types, and fail if the prover gave up.
import ./crossundo

must only panic explicitly
