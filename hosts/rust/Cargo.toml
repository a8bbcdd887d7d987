[package]
name = "chill-report"
version = "0.1.0"
edition = "2021"

[dependencies]
stet_chill = { path = "../../dist/rust" }
