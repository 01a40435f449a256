#!/usr/bin/env node
import { runSuite } from "./support/chromium.mjs";

await runSuite("values");
