// The system calls behind exits.stet, which Stet can't make itself. An id is a pidfd, and one epoll
// instance holds them all. It reports them in the order that they became ready.
// cc:
#include "stet.h"
#include <errno.h>
#include <limits.h>
#include <poll.h>
#include <pthread.h>
#include <string.h>
#include <sys/epoll.h>
#include <sys/ioctl.h>
#include <sys/resource.h>
#include <sys/stat.h>
#include <sys/syscall.h>
#include <sys/vfs.h>
#include <time.h>
#include <unistd.h>

// The first version of the kernel's struct pidfd_info, which older headers lack.
struct exit_info {
  uint64_t mask;
  uint64_t cgroup;
  uint32_t ids[11];
  int32_t exit_code;
};
#define GET_INFO _IOWR(0xFF, 11, struct exit_info)
#define INFO_HAS_EXIT (1u << 3)

static int epoll_fd, epoll_error;
static pthread_once_t epoll_once = PTHREAD_ONCE_INIT;

static void create_epoll(void) {
  epoll_fd = epoll_create1(EPOLL_CLOEXEC);
  epoll_error = errno;
}

static bool has_epoll(void) {
  pthread_once(&epoll_once, create_epoll);
  return epoll_fd >= 0;
}

// Pidfds are held for a long time, so they leave this many descriptors for reading /proc, saving
// accounts and the runtime, which panics without any.
#define SPARE_DESCRIPTORS 16

// The kernel gives out the lowest free number, so the spare ones are the highest.
static bool is_spare(int fd) {
  struct rlimit limit;
  return getrlimit(RLIMIT_NOFILE, &limit) == 0 && (rlim_t)fd + SPARE_DESCRIPTORS >= limit.rlim_cur;
}

static StetOutcome exits_follow(int64_t pid, StetOutcome ok(IntOrNone result)) {
  const IntOrNone not_running = {.is_some = false};
  if (!has_epoll()) return stet_fail("epoll_create: %s", strerror(epoll_error));

  int pidfd = syscall(SYS_pidfd_open, (pid_t)pid, 0);
  if (pidfd < 0) {
    // The last two mean that the number is only a thread's, or that of a session with no leader.
    if (errno == ESRCH || errno == EINVAL || errno == ENOENT) return ok(not_running);
    return stet_fail("pidfd_open: %s", strerror(errno));
  }

  // A zombie may have ended hours ago, so it mustn't be reported as ending now.
  if (poll(&(struct pollfd){.fd = pidfd, .events = POLLIN}, 1, 0) > 0) {
    close(pidfd);
    return ok(not_running);
  }

  if (is_spare(pidfd)) {
    close(pidfd);
    return stet_fail("pidfd_open: %s", strerror(EMFILE));
  }

  struct epoll_event event = {.events = EPOLLIN | EPOLLONESHOT, .data.fd = pidfd};
  if (epoll_ctl(epoll_fd, EPOLL_CTL_ADD, pidfd, &event) < 0) {
    int error = errno;
    close(pidfd);
    return stet_fail("epoll_ctl: %s", strerror(error));
  }

  return ok((IntOrNone){.is_some = true, .value = pidfd});
}

static StetOutcome exits_wait(Duration longest, StetOutcome ok(IntList result)) {
  if (!has_epoll()) return stet_fail("epoll_create: %s", strerror(epoll_error));

  int64_t whole_ms = longest <= 0 ? 0 : (longest + 999) / 1000;
  int timeout = whole_ms > INT_MAX ? INT_MAX : whole_ms;
  IntList ended = {0};

  // Even after an interruption, this goes on until the kernel has nothing more. The caller dates
  // the next ends from then.
  for (;; timeout = 0) {
    struct epoll_event events[64];
    int count = epoll_wait(epoll_fd, events, 64, timeout);
    if (count == 0) return ok(ended);
    if (count < 0 && errno != EINTR) return stet_fail("epoll_wait: %s", strerror(errno));
    for (int i = 0; i < count; i++) stet_push(&ended, events[i].data.fd);
  }
}

static IntOrNone exits_wait_status(int64_t id) {
  struct exit_info info = {.mask = INFO_HAS_EXIT};
  bool has_status = ioctl(id, GET_INFO, &info) == 0 && (info.mask & INFO_HAS_EXIT);
  return (IntOrNone){.is_some = has_status, .value = info.exit_code};
}

// PID_FS_MAGIC. Before pidfds had a file system of their own, they all shared one inode.
#define PIDFD_FILE_SYSTEM 0x50494446

static IntOrNone exits_serial(int64_t id) {
  struct statfs system;
  struct stat file = {0};
  bool has_serial =
      fstatfs(id, &system) == 0 && system.f_type == PIDFD_FILE_SYSTEM && fstat(id, &file) == 0;
  return (IntOrNone){.is_some = has_serial, .value = file.st_ino};
}

// Closing a pidfd also takes it out of the epoll instance.
static void exits_forget(int64_t id) { close(id); }

static DurationOrNone exits_counted_cpu(int64_t pid) {
  // This names the process's CPUCLOCK_PROF, which the C library has no call for.
  clockid_t clock = (clockid_t)(~(uint32_t)pid << 3);
  struct timespec time = {0};
  bool is_read = clock_gettime(clock, &time) == 0;
  int64_t micros = time.tv_sec * 1000000LL + time.tv_nsec / 1000;
  return (DurationOrNone){.is_some = is_read, .value = micros};
}
