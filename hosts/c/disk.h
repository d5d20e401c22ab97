// Keeps each job's record in a file of its own, in machine_record_folder. A call that fails returns
// false, and errno says why.
#ifndef DISK_H
#define DISK_H

#include "envelopes.h"

// Reads a record into memory that the caller frees. One that doesn't exist is read as empty.
bool disk_read(uint64_t job, uint8_t **data, size_t *size);

// Cuts a record to its first `size` bytes, or makes an empty one, and waits until that's safe.
bool disk_keep(uint64_t job, size_t size);

// Adds a part to the end of a record, and waits until it's safe.
bool disk_add(uint64_t job, const uint8_t *data, size_t size);

#endif
