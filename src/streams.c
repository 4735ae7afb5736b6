// The writes behind streams.stet. Each stream has a thread, which may block for as long as its
// reader stalls, and which doesn't keep the program from exiting. Setting O_NONBLOCK would be
// simpler, but it would change the stream for the shell and whatever else shares it.
// cc:
#include "stet.h"
#include <errno.h>
#include <poll.h>
#include <pthread.h>
#include <stdlib.h>
#include <string.h>
#include <time.h>
#include <unistd.h>

struct writer {
  int fd;
  bool has_thread;
  char *pending;  // the bytes that the thread is writing, or NULL when it's idle
  size_t size;
  int error;      // how its last write ended
};

static struct writer writers[] = {
    [Stream_output] = {.fd = STDOUT_FILENO},
    [Stream_error] = {.fd = STDERR_FILENO},
};

// The lock covers both writers, and is never held during a write.
static pthread_mutex_t lock = PTHREAD_MUTEX_INITIALIZER;
static pthread_cond_t changed;
static pthread_once_t changed_once = PTHREAD_ONCE_INIT;

static void create_changed(void) {
  pthread_condattr_t attributes;
  pthread_condattr_init(&attributes);
  pthread_condattr_setclock(&attributes, CLOCK_MONOTONIC);
  pthread_cond_init(&changed, &attributes);
}

// Returns 0 or an errno. The thread inherits the runtime's blocked signals, so SIGPIPE can't kill.
static int write_all(int fd, const char *data, size_t size) {
  for (size_t done = 0; done < size;) {
    ssize_t count = write(fd, data + done, size - done);
    if (count >= 0) {
      done += count;
    } else if (errno == EAGAIN) {  // Whoever shares the stream has set O_NONBLOCK.
      poll(&(struct pollfd){.fd = fd, .events = POLLOUT}, 1, -1);
    } else if (errno != EINTR) {
      return errno;
    }
  }

  return 0;
}

static void *keep_writing(void *argument) {
  struct writer *writer = argument;
  pthread_mutex_lock(&lock);
  for (;;) {
    while (!writer->pending) pthread_cond_wait(&changed, &lock);
    pthread_mutex_unlock(&lock);
    int error = write_all(writer->fd, writer->pending, writer->size);
    pthread_mutex_lock(&lock);

    free(writer->pending);
    writer->pending = NULL;
    writer->error = error;
    pthread_cond_broadcast(&changed);
  }

  return NULL;
}

static struct timespec deadline_after(Duration micros) {
  struct timespec now;
  clock_gettime(CLOCK_MONOTONIC, &now);
  int64_t nanos = now.tv_nsec + micros % 1000000 * 1000;
  return (struct timespec){now.tv_sec + micros / 1000000 + nanos / 1000000000, nanos % 1000000000};
}

static bool is_idle_by(struct writer *writer, struct timespec deadline) {
  while (writer->pending && pthread_cond_timedwait(&changed, &lock, &deadline) == 0) {}
  return !writer->pending;
}

// Call this with the lock held. Returns 0 or an errno.
static int write_by(struct writer *writer, Bytes bytes, struct timespec deadline) {
  if (!writer->has_thread) {
    pthread_t thread;
    int error = pthread_create(&thread, NULL, keep_writing, writer);
    if (error) return error;
    writer->has_thread = true;
  }

  if (!is_idle_by(writer, deadline)) return ECANCELED;

  // The write may outlast this call, so it needs its own copy.
  writer->pending = malloc(bytes.size);
  if (!writer->pending) return ENOMEM;
  memcpy(writer->pending, bytes.data, bytes.size);
  writer->size = bytes.size;
  pthread_cond_broadcast(&changed);

  return is_idle_by(writer, deadline) ? writer->error : ECANCELED;
}

static SystemFsError reason_for(int error) {
  switch (error) {
    case ECANCELED: return SystemFsError_canceled;
    case EPIPE: case ECONNRESET: return SystemFsError_closed;
    case ENOSPC: case EDQUOT: return SystemFsError_full;
    case EFBIG: return SystemFsError_too_large;
    default: return SystemFsError_other;
  }
}

static StetOutcome streams_write(Stream stream, Bytes bytes, Duration longest,
                                 StetOutcome ok(void)) {
  pthread_once(&changed_once, create_changed);
  pthread_mutex_lock(&lock);
  int error = write_by(&writers[stream], bytes, deadline_after(longest));
  pthread_mutex_unlock(&lock);
  return error ? fail_with_SystemFsError(reason_for(error)) : ok();
}
