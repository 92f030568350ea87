.import { width: 40rem }
textarea { min-height: 9rem; max-height: 45vh; white-space: pre }
