# Flaky Test Quarantine Board

An HTTP service that reviews requests to stop unreliable tests from blocking builds.
