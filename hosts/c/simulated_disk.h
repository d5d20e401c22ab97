// The simulated machine's disk, which holds one job's record. That's a real file in a temporary
// folder, which the real disk.c writes. Only fsync is replaced, by one that notes what's now safe.
#ifndef SIMULATED_DISK_H
#define SIMULATED_DISK_H

#include <stdbool.h>
#include <stddef.h>

// Removes the record, and any fault that was planned.
void simulated_disk_erase(void);

// Has the disk fill up once it has made this many parts safe and taken `room` more bytes.
void simulated_disk_plan_full(int parts, size_t room);

// Has the disk take one part, counting from 1, and then fail to make it safe.
void simulated_disk_plan_error(int part);

// Whether the disk has refused to store something.
bool simulated_disk_has_failed(void);

// Makes room, and forgets any fault.
void simulated_disk_mend(void);

// Has the disk call a function whenever it's asked to make something safe, before it does. The power
// may fail there.
void simulated_disk_before_sync(void (*step)(void));

// What a power failure leaves of the bytes that weren't yet safe.
typedef enum { KEEPS_NONE, KEEPS_HALF, KEEPS_ALL, LOSS_KINDS } Loss;

void simulated_disk_lose_power(Loss loss);

#endif
